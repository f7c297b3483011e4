// What the screen shows, and what each key does.
import extra/term_ui as ui
import extra/tui { Run, Style }
import ./answer { Answer }
import ./chain { Chain }
import ./drawing { Block, Line, faint, strong }
import ./numeral
import ./page { Page }
import ./parse
import ./question { Question }
import ./tutor { Tone, Tutor }

// The rows that each part of the screen takes. A remark keeps two, so that the screen doesn't jump
// with each one.
const border_rows = 2
const units_line_rows = 1
const min_remark_rows = 2
const input_rows = 1
const key_bar_rows = 1

// An exact answer to a sheet's problem can have thousands of digits. The key has them all.
const max_answer_rows = 4

// With this many rows, the chain and the unit table both fit. With fewer, Tab swaps them.
const rows_for_both = 24

const title_margin = 6  // The columns that a panel's border takes around its title.
const panel_margin = 5  // The columns that a panel's borders, padding and scrollbar take.
const mark_columns = 2  // The columns before a remark, for its mark.
const remark_margin = mark_columns + 2  // That, and the padding on each side.

// All that differs in the layout on a sheet. The deck's questions fit the screen, but a sheet's can
// be too long to leave room for the chain, and can have one factor that's wider than the screen.
table Layout | pages_question: Bool | splits_wide_factors: Bool | answer_height: ui.Length {
  deck       | false                | false                     | :auto
  sheet      | true                 | true                      | :at_most(max_answer_rows)
}

fn Layout.flow(self, blocks: [Block], columns: Size, row_gap: Size) -> List<Line> {
  if not @splits_wide_factors { return drawing.flow(blocks, columns, row_gap) }
  drawing.flow(blocks.flat_map(block => block.pieces(columns)), columns, row_gap)
}

pub type App {
  pub readonly tutor: Tutor,
  layout: Layout,
  draft: Text = "",
  shows_table: Bool = false,
  question_scroll: Size = 0,
}

pub fn App.new(seed: Int) -> App { App { tutor: Tutor.new(seed), layout: :deck } }

pub fn App.on_sheet(take questions: List<Question>) -> App {
  App { tutor: Tutor.on_sheet(questions), layout: :sheet }
}

const success = Style { color: :green, bold: true }

table mark_for(tone: Tone) -> (Str, Style) {
  :neutral => ("›", Style {})
  :good    => ("✓", Style { color: :green })
  :warning => ("!", Style { color: :yellow })
  :refusal => ("✗", Style { color: :red })
}

// This runs again after every key, so the state changes only inside handlers.
pub fn show(edit app: App) {
  if ui.is_pressed(:char('q'), mods: :ctrl) { ui.quit() }

  header(app.tutor)
  if app.layout.pages_question {
    ui.with_size((columns, rows) => {
      paged_question(edit app, columns, rows)
      stage_screen(edit app)
    })
  } else {
    question_panel(app.tutor)
    stage_screen(edit app)
  }
}

fn stage_screen(edit app: App) {
  match app.tutor.stage {
    :working => work_screen(edit app)
    :solved | :given_up => result_screen(edit app)
  }
}

fn header(sitting: Tutor) {
  total = if sitting.sheet_size() is some(size) { " of {size}" } else { "" }
  ui.row(padding: (1, 0), () => {
    ui.styled_text(
      [
        Run { text: "Cancel the ", style: strong },
        Run { text: "Units", style: Style { color: :red, bold: true, strike: true } },
      ],
      wraps: false,
    )
    ui.spacer()
    ui.label("Question {sitting.question_number}{total} · Solved {sitting.credit}", style: faint)
  })
}

// The facts are left out at the end, to make room for two chains.
fn paragraphs_of(sitting: Tutor) -> List<Line> {
  asked = sitting.work.question
  var paragraphs: List<Line> = [
    [
      Run { text: "{asked.story} Answer in " },
      Run { text: asked.target.text(asked.vocabulary), style: strong },
      Run { text: "." },
    ],
  ]
  if sitting.stage == :working {
    for fact in asked.facts {
      paragraphs.push([Run { text: "• {fact.text(asked.vocabulary)}" }])
    }
  }

  paragraphs
}

fn question_panel(sitting: Tutor) {
  ui.panel(sitting.work.question.title, padding: (1, 0), () => {
    for paragraph in paragraphs_of(sitting) { ui.styled_text(paragraph) }
  })
}

// Shows as much of the question as leaves room for the rest of the screen.
fn paged_question(edit app: App, columns: Size, rows: Size) {
  lines = question_lines(app.tutor, columns)
  room = rows - border_rows - rows_below_question(app.tutor, columns)
  shown = Page.of(lines.size, room, app.question_scroll)
  page_panel(app.tutor.work.question.title, lines, shown)
  ui.intercept_keys(event => turn_page(edit app, shown, event))
}

// A title that's too long for the panel's border is given again inside it.
fn question_lines(sitting: Tutor, columns: Size) -> List<Line> {
  title = sitting.work.question.title
  var paragraphs = paragraphs_of(sitting)
  if tui.display_width(title) > columns - title_margin {
    paragraphs.insert(0, [Run { text: title, style: strong }])
  }

  paragraphs.flat_map(paragraph => tui.wrap(paragraph, max(columns - panel_margin, 1)))
}

// The least that `stage_screen` needs, with one whole fraction in its panel.
fn rows_below_question(sitting: Tutor, columns: Size) -> Int {
  wrapped_remark = tui.wrap([Run { text: sitting.remark.text }], max(columns - remark_margin, 1))
  remark_rows = max(wrapped_remark.size, min_remark_rows)
  stage_rows = if sitting.stage == :working {
    units_line_rows + input_rows
  } else {
    max_answer_rows
  }

  border_rows + drawing.block_rows + stage_rows + remark_rows + key_bar_rows
}

fn page_panel(title: Str, lines: [Line], shown: Page) {
  ui.panel(title, padding: (1, 0), () => {
    for line in lines[shown.first..shown.end] { ui.styled_text(line, wraps: false) }
    if not shown.is_whole() {
      ui.label("{shown.place()}. Page Up and Page Down show the rest.", style: faint)
    }
  })
}

// Returns false, so that the same key scrolls the chain or the table too.
fn turn_page(edit app: App, shown: Page, event: tui.Event) -> Bool {
  if event is :key(:page_down, _) { app.question_scroll = shown.end }
  if event is :key(:page_up, _) { app.question_scroll = shown.previous_first() }
  false
}

fn work_screen(edit app: App) {
  ui.with_size((columns, rows) => {
    has_room = rows >= rows_for_both
    if has_room or not app.shows_table { chain_panel(app) }
    if has_room or app.shows_table { table_panel(app.tutor, columns, fills: not has_room) }

    ui.column(padding: (1, 0), () => {
      units_line(app.tutor.work)
      remark(app.tutor.remark.tone, app.tutor.remark.text)
      input_line(edit app)
    })

    var keys: List<(Str, Str)> = [
      ("?", "hint"),
      ("↑", "undo"),
      ("↓", "flip"),
      ("^", "raise"),
      ("Ctrl-G", "give up"),
      ("Ctrl-Q", "quit"),
    ]
    if not has_room {
      keys.insert(0, ("Tab", if app.shows_table { "chain" } else { "table" }))
    }

    key_bar(keys)
  })

  ui.intercept_keys(event => handle_key(edit app, event))
}

fn input_line(edit app: App) {
  ui.row(() => {
    ui.label("× ", style: Style { color: :cyan, bold: true })
    if ui.text_input("factor", edit app.draft, placeholder: "number unit / number unit")
        and app.tutor.submit(app.draft) {
      (app.draft, app.shows_table) = ("", false)
    }
  })
}

// Returns false for a key that the input line should get.
fn handle_key(edit app: App, event: tui.Event) -> Bool {
  vocabulary = app.tutor.work.question.vocabulary
  match event {
    :key(:tab, _) => app.shows_table = not app.shows_table
    :key(:char('?'), _) => app.tutor.hint()
    :key(:char('g'), :ctrl) => app.tutor.give_up()
    :key(:escape, _) => app.draft = ""
    :key(:up, _) => if app.tutor.take_back() is some(last) { app.draft = last.text(vocabulary) }
    :key(:down, _) if app.draft.is_blank() => app.tutor.flip_last()
    :key(:down, _) => app.draft = parse.factor(app.draft, vocabulary)
        .flipped()
        .text(vocabulary) catch _ {
      app.draft
    }
    :key(:char('^'), _) if app.draft.is_empty() => app.tutor.raise_last()
    else => return false
  }

  true
}

fn chain_panel(app: App) {
  // The name changes with the chain, so that a new factor scrolls back into view.
  ui.component("chain of {app.tutor.work.steps.size}", () => {
    scrolling_panel("Your chain", follows_end: true, (columns, row_gap) => {
      app.layout.flow(open_chain(app.tutor.work, app.draft), columns, row_gap)
    })
  })
}

fn table_panel(sitting: Tutor, screen_columns: Size, fills: Bool) {
  vocabulary = sitting.work.question.vocabulary
  lines = drawing.unit_table(max(screen_columns - panel_margin, 0), vocabulary)
  height: ui.Length = if fills {
    :fill
  } else {
    :fixed(min(lines.size + border_rows, rows_for_both / 2))
  }

  ui.column(
    height: height,
    () => scrolling_panel("Unit table", follows_end: false, (_, _) => lines),
  )
}

// The chain so far, and then what's being typed, or else a gap for what's still needed.
fn open_chain(work: Chain, draft: Str) -> List<Block> {
  vocabulary = work.question.vocabulary
  next = drawing.draft_block(parse.factor(draft, vocabulary), vocabulary) catch _ {
    drawing.needed_block(work.still_needed(), vocabulary)
  }

  goal = drawing.result_block("=", "? {work.question.target.text(vocabulary)}", faint)
  drawing.chain_blocks(work.links(), vocabulary) + [next, goal]
}

fn units_line(work: Chain) {
  vocabulary = work.question.vocabulary
  ui.styled_text(
    [
      Run { text: "Units left ", style: faint },
      Run { text: work.units().text(vocabulary), style: strong },
      Run { text: "   Still needed ", style: faint },
      Run { text: work.still_needed().text(vocabulary), style: strong },
      Run { text: "   Exact value ", style: faint },
      Run { text: numeral.exact_text(work.value()) },
    ],
    wraps: false,
  )
}

fn result_screen(edit app: App) {
  work = app.tutor.work
  short = chain.short_chain(work.question)
  scrolling_panel("Your chain, and a short one", follows_end: false, (columns, row_gap) => {
    heading: Line = [Run { text: "A short chain", style: Style { dim: true, underline: true } }]
    app.layout.flow(closed_chain(work), columns, row_gap)
      + List.filled(row_gap, Line())
      + [heading]
      + app.layout.flow(closed_chain(short), columns, row_gap)
  })

  ui.column(padding: (1, 0), () => {
    found = Answer.of(if app.tutor.stage == :solved { work } else { short })
    ui.column(height: app.layout.answer_height, () => answer_line(found))
    remark(app.tutor.remark.tone, app.tutor.remark.text)
  })

  has_next = app.tutor.has_next()
  key_bar([("Enter", if has_next { "next question" } else { "finish" }), ("Ctrl-Q", "quit")])

  if ui.is_pressed(:enter) {
    if not has_next { return ui.quit() }
    app.tutor.next_question()
    (app.draft, app.shows_table, app.question_scroll) = ("", false, 0)
  }
}

fn closed_chain(work: Chain) -> List<Block> {
  vocabulary = work.question.vocabulary
  ending = if work.is_finished() {
    found = Answer.of(work)
    drawing.result_block(found.sign(), found.amount(), success)
  } else {
    drawing.needed_block(work.still_needed(), vocabulary)
  }

  drawing.chain_blocks(work.links(), vocabulary) + [ending]
}

fn answer_line(found: Answer) {
  var line: Line = [Run { text: "Answer: {found.in_words()}", style: success }]
  if found.exact_words() is some(exact) { line.push(Run { text: "   {exact}" }) }
  ui.styled_text(line)
}

fn remark(tone: Tone, text: Str) {
  (mark, style) = mark_for(tone)
  ui.row(() => {
    ui.column(
      width: :fixed(mark_columns),
      height: :fixed(min_remark_rows),
      () => ui.label(mark, style: style),
    )
    ui.text(text, style: style, width: :fill)
  })
}

// Page Up, Page Down and the wheel scroll it. `lines_for` gets the width, and the number of blank
// lines to leave between rows, which is 1 if there's room.
fn scrolling_panel(title: Str, follows_end: Bool, lines_for: fn(Size, Size) -> List<Line>) {
  ui.panel(title, height: :fill, padding: (1, 0), () => ui.with_size((columns, rows) => {
    width = max(columns - 1, 0)  // The last column is for the scrollbar.
    spaced = lines_for(width, 1)
    lines = if spaced.size <= rows { spaced } else { lines_for(width, 0) }
    ui.scroll_list(title, lines.size, follows_end: follows_end, takes_focus: false, at => {
      ui.styled_text(lines[at], wraps: false)
    })
  }))
}

fn key_bar(keys: [(Str, Str)]) {
  ui.styled_text(keys.flat_map(((key, action)) => {
    runs: Line = [Run { text: " {key}", style: strong }, Run { text: " {action} ", style: faint }]
    runs
  }))
}
