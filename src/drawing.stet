// Draws a chain as stacked fractions, with the units that cancel struck out in color.
import big
import extra/tui { Color, Run, Style }
import ./cancel { Mark, Marks }
import ./factor { Factor, Side }
import ./numeral
import ./powers { Power, Powers, Term }
import ./spelling
import ./units { Unit, Vocabulary }

pub type Line = List<Run>

// Three lines that stay together when a chain wraps.
pub data Block { top: Line = [], middle: Line, bottom: Line = [] }

pub const block_rows = 3

const gap = 3
pub const faint = Style { dim: true }
pub const strong = Style { bold: true }

// Units take these in the order that they appear, so adding a factor never changes a color.
const palette: List<Color> = [
  :red,
  :cyan,
  :yellow,
  :magenta,
  :green,
  :numbered(12),
  :numbered(208),
  :numbered(141),
]

pub fn chain_blocks(chain: [Factor], vocabulary: Vocabulary) -> List<Block> {
  claim result.size == chain.size
  claim every at, marks in cancel.marks_by_factor(chain) {
    draws(result[at], chain[at], marks, vocabulary)
  }

  var seen = List<Unit>(), blocks = List<Block>()
  by_factor = cancel.marks_by_factor(chain)
  for at, marks in by_factor {
    invariant blocks.size == at
      and every done, block in blocks { draws(block, chain[done], by_factor[done], vocabulary) }

    link = chain[at]
    for mark in marks.above + marks.below { seen.push_unique(mark.unit) }

    top = side_line(link.top, link.power, marks.above, seen, vocabulary)
    bottom = side_line(link.bottom, link.power, marks.below, seen, vocabulary)
    block = if link.bottom == Side {} { Block { middle: top } } else { stacked(top, "─", bottom) }
    blocks.push(if at == 0 { block } else { after_sign("×", block) })
  }

  blocks
}

// Shows how the line that's being typed will be read.
pub fn draft_block(draft: Factor, vocabulary: Vocabulary) -> Block {
  style = Style { italic: true }
  top = [Run { text: raised_text(draft.top, draft.power, vocabulary), style }]
  bottom = [Run { text: raised_text(draft.bottom, draft.power, vocabulary), style }]
  after_sign("×", stacked(top, "┄", bottom))
}

// An empty place in the chain, with the units that the remaining factors have to supply.
pub fn needed_block(needed: Powers, vocabulary: Vocabulary) -> Block {
  top = [Run { text: "? {powers.terms_text(needed.above(), vocabulary)}".trim(), style: faint }]
  bottom = [Run { text: "? {powers.terms_text(needed.below(), vocabulary)}".trim(), style: faint }]
  after_sign("×", stacked(top, "┄", bottom))
}

pub fn result_block(sign: Str, text: Str, style: Style) -> Block {
  after_sign(sign, Block { middle: [Run { text, style }] })
}

fn Block.width(self) -> Size {
  max(tui.row_width(@top), max(tui.row_width(@middle), tui.row_width(@bottom)))
}

// Cuts a block that's wider than a row into pieces that fit. Each of its characters takes a column.
pub fn Block.pieces(self, columns: Size) -> List<Block> {
  step = max(columns, 1)
  List.filled_by(@width().ceil_div(step), at => Block {
    top: part_of(@top, at * step, step),
    middle: part_of(@middle, at * step, step),
    bottom: part_of(@bottom, at * step, step),
  })
}

fn part_of(line: Line, first: Size, count: Size) -> Line {
  var kept = Line(), column = 0
  for run in line {
    var text = ""
    for char in run.text.chars {
      if first <= column < first + count { text.push_char(char) }
      column += 1
    }

    kept.push(Run { text, style: run.style })
  }

  kept
}

// Puts the blocks side by side, and starts a new row where the next one wouldn't fit.
pub fn flow(blocks: [Block], columns: Size, row_gap: Size = 0) -> List<Line> {
  var lines = List<Line>(), used = 0
  for block in blocks {
    width = block.width()
    if lines.is_empty() or used + width > columns {
      lines.grow_by(if lines.is_empty() { block_rows } else { row_gap + block_rows }, [])
      used = 0
    }

    for row, line in [block.top, block.middle, block.bottom] {
      lines[lines.size - block_rows + row].extend(line + [spaces(width - tui.row_width(line) + 1)])
    }

    used += width + 1
  }

  lines
}

// Lists the table's lines down as many columns as fit.
pub fn unit_table(columns: Size, vocabulary: Vocabulary) -> List<Line> {
  entries = vocabulary.table_entries()
  width = entries.map(entry => entry.char_count()).max() else panic("the table has lines")
  across = max((columns + gap) / (width + gap), 1)
  rows = entries.size.ceil_div(across)

  var lines = List.filled(rows, Line())
  for at, entry in entries {
    if at >= rows { lines[at % rows].push(spaces(gap)) }
    lines[at % rows].push(Run { text: entry.pad_end(width) })
  }

  lines
}

fn side_line(
  side: Side,
  power: Power,
  marks: [Mark],
  seen: [Unit],
  vocabulary: Vocabulary,
) -> Line {
  claim units_on(result) == units_to_draw(side, marks, vocabulary)

  var line: Line = [Run { text: number_text(side, power) }]
  is_plural = not side.number.is_one()
  for at, mark in marks {
    invariant units_on(line) == units_to_draw(side, marks[..at], vocabulary)

    if Power.of(mark.struck) is some(struck) {
      order = seen.find(mark.unit) else panic("the unit has been seen")
      style = Style { color: palette[order % palette.size], strike: true }
      add_unit(
        edit line,
        Term { unit: mark.unit, power: struck }.text(vocabulary, is_plural),
        style,
      )
    }

    if Power.of(mark.left) is some(left) {
      add_unit(edit line, Term { unit: mark.unit, power: left }.text(vocabulary, is_plural), strong)
    }
  }

  line
}

fn add_unit(edit line: Line, text: Str, style: Style) {
  line.push(Run { text: if line.size == 1 { " " } else { "·" } })
  line.push(Run { text, style })
}

// A factor's power is shown on each of its parts, as in "100³ cm³".
fn number_text(side: Side, power: Power) -> Text {
  text = side.number.text()
  if power == 1 or side.number.is_one() { return text }
  base = if text.is_ascii() { text } else { "({text})" }
  base + numeral.superscript(power)
}

fn raised_text(side: Side, power: Power, vocabulary: Vocabulary) -> Text {
  terms =
    powers.terms_text(side.raised_terms(power), vocabulary, is_plural: not side.number.is_one())
  "{number_text(side, power)} {terms}".trim()
}

fn stacked(top: Line, stroke: Str, bottom: Line) -> Block {
  claim units_above(result) == units_on(top) and units_on(result.bottom) == units_on(bottom)

  width = max(tui.row_width(top), tui.row_width(bottom))
  Block {
    top: centered(top, width),
    middle: [Run { text: stroke.repeat(width), style: faint }],
    bottom: centered(bottom, width),
  }
}

fn centered(line: Line, width: Size) -> Line { [spaces((width - tui.row_width(line)) / 2)] + line }

fn after_sign(sign: Str, block: Block) -> Block {
  claim units_above(result) == units_above(block)
    and units_on(result.bottom) == units_on(block.bottom)

  Block {
    top: [spaces(2)] + block.top,
    middle: [Run { text: "{sign} ", style: faint }] + block.middle,
    bottom: [spaces(2)] + block.bottom,
  }
}

fn spaces(count: Size) -> Run { Run { text: " ".repeat(count) } }

// The units that a line has, in order: those that are struck out, and those that are left in bold.

spec data DrawnUnit { text: List<u8>, is_struck: Bool }

spec fn units_on(line: [Run]) -> [DrawnUnit] {
  line
    .filter(run => run.style.strike or run.style.bold)
    .map(run => DrawnUnit { text: run.text.bytes, is_struck: run.style.strike })
}

spec fn units_for(mark: Mark, is_plural: Bool, vocabulary: Vocabulary) -> [DrawnUnit] {
  struck = DrawnUnit {
    text: spelling.raised_unit(mark.unit, mark.struck, is_plural, vocabulary),
    is_struck: true,
  }

  left = DrawnUnit {
    text: spelling.raised_unit(mark.unit, mark.left, is_plural, vocabulary),
    is_struck: false,
  }

  (if mark.struck > 0 { [struck] } else { [] }) + if mark.left > 0 { [left] } else { [] }
}

spec fn units_to_draw(side: Side, marks: [Mark], vocabulary: Vocabulary) -> [DrawnUnit] {
  is_plural = side.number.digits.value() * big.power(10, side.number.exponent)
    != big.power(10, -side.number.exponent)
  marks.flat_map(mark => units_for(mark, is_plural, vocabulary))
}

// A factor with nothing below its bar is drawn on the middle line.
spec fn units_above(block: Block) -> [DrawnUnit] { units_on(block.top) + units_on(block.middle) }

spec fn draws(block: Block, link: Factor, marks: Marks, vocabulary: Vocabulary) -> Bool {
  units_above(block) == units_to_draw(link.top, marks.above, vocabulary)
    and units_on(block.bottom) == units_to_draw(link.bottom, marks.below, vocabulary)
}
