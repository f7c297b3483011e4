import ./parse

fn drawn(chain: [Str], columns: Size = 80) -> List<Line> {
  flow(chain_blocks(chain.map(link => parse.known_factor(link))), columns)
}

fn plain(lines: [Line]) -> List<Text> {
  lines.map(line => copy line.map(run => run.text).join("").trim_end())
}

fn struck(line: Line) -> List<(Text, Color)> {
  line.filter(run => run.style.strike).map(run => (run.text, run.style.color))
}

const gold = ["1 g", "1 cm^3 / 19.3 g", "(1 m / 100 cm)^2"]

test "a chain is drawn as stacked fractions" {
  expect plain(drawn(gold))
    == ["      1 cm²·cm     1 m²", "1 g × ──────── × ────────", "       19.3 g    100² cm²"]
}

test "units that cancel share a color, and the rest are bold" {
  lines = drawn(gold)
  expect lines.map(line => struck(line))
    == [[("cm²", :cyan)], [("g", :red)], [("g", :red), ("cm²", :cyan)]]
  expect lines[0].filter(run => run.style.bold).map(run => run.text) == ["cm", "m²"]
}

test "a chain wraps between factors" {
  expect plain(drawn(gold, 20))[3..] == ["    1 m²", "× ────────", "  100² cm²"]
}

test "the gap shows the units that are needed" {
  needed = parse.known_factor("m^2 / g s").units()
  expect plain(flow([needed_block(needed)], 80)) == ["  ? m²", "× ┄┄┄┄┄", "  ? g·s"]
}

test "a draft's power is shown on each part" {
  draft = parse.known_factor("(1e9 nm / m)^2")
  expect plain(flow([draft_block(draft)], 80)) == ["  (10⁹)² nm²", "× ┄┄┄┄┄┄┄┄┄┄", "     1 m²"]
}
