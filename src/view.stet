// What the screen shows, and what each key does.
import extra/term_ui as ui
import ./units { Unit }

pub fn show() {
  ui.panel("Unit table", height: :fill, () => {
    for unit in Unit.all {
      if unit.line is some(line) { ui.label(line) }
    }
  })

  if ui.is_pressed(:char('q'), mods: :ctrl, help: "quit") { ui.quit() }
  ui.key_help()
}
