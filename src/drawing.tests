import ./parse
import ./units { no_own_units }

fn drawn(chain: [Str], columns: Size = 80) -> List<Line> {
  flow(chain_blocks(chain.map(link => parse.known_factor(link)), no_own_units), columns)
}

fn plain(lines: [Line]) -> List<Text> {
  lines.map(line => copy line.map(run => run.text).join("").trim_end())
}

fn struck(line: Line) -> List<(Text, Color)> {
  line.filter(run => run.style.strike).map(run => (run.text, run.style.color))
}

const gold = ["1 g", "1 cm^3 / 19.3 g", "(1 m / 100 cm)^2"]

test "a chain is drawn as stacked fractions" {
  expect plain(drawn(gold))
    == ["      1 cm²·cm     1 m²", "1 g × ──────── × ────────", "       19.3 g    100² cm²"]
}

test "units that cancel share a color, and the rest are bold" {
  lines = drawn(gold)
  expect lines.map(line => struck(line))
    == [[("cm²", :cyan)], [("g", :red)], [("g", :red), ("cm²", :cyan)]]
  expect lines[0].filter(run => run.style.bold).map(run => run.text) == ["cm", "m²"]
}

test "eight units that cancel have eight colors" {
  units = "m cm g kg s min J mol"
  colors = struck(drawn([units, "1 / {units}"])[1]).map(((_, color)) => color)
  expect colors.size == 8 and colors.all(color => colors.count(other => other == color) == 1)
}

type Few = Int where 1 <= it <= 3

test "a factor reads back from its drawing, with its power on each part" (
  above: Few,
  below: Few,
  power: Few,
) {
  (top, bottom) = (each("1", "2.54", "5,280", "3.00e8"), each("1", "10", "0.35", "1e-7"))
  link =
    parse.known_factor("({top} m^{above} / {bottom} {each("s^{below}", "s^{below} g")})^{power}")
  lines = plain(flow(chain_blocks([link], no_own_units), 80))
  reread = parse.known_factor("{lines[0]} / {lines[2]}")
  expect reread.value().compare(link.value()) == 0 and reread.units() == link.units()
}

test "a side with no units is raised too, and a power of ten is raised as a whole" {
  expect plain(drawn(["(3 / 1e7 m)^3"])) == ["   3³", "─────────", "(10⁷)³ m³"]
}

test "a chain wraps between factors" {
  expect plain(drawn(gold, 20))[3..] == ["    1 m²", "× ────────", "  100² cm²"]
}

test "the gap shows the units that are needed" {
  needed = parse.known_factor("m^2 / g s").units()
  expect plain(flow([needed_block(needed, no_own_units)], 80)) == ["  ? m²", "× ┄┄┄┄┄", "  ? g·s"]
}

test "a draft's power is shown on each part" {
  draft = parse.known_factor("(1e9 nm / m)^2")
  expect plain(flow([draft_block(draft, no_own_units)], 80))
    == ["  (10⁹)² nm²", "× ┄┄┄┄┄┄┄┄┄┄", "     1 m²"]
}

test "a factor that's too wide is cut into pieces, and loses nothing" {
  wide = chain_blocks([parse.known_factor("123,456 m²·s / 7 g")], no_own_units)[0]
  expect plain(flow(wide.pieces(8), 8)) == ["123,456", "────────", "    7 g", "m²·s", "────", ""]
}
