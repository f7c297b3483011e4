import ./parse

test "numbers with the same remainder are still told apart" {
  two = [parse.known_factor("2")]
  expect has_same_value(two, [parse.known_factor("(4 / 2)^2"), parse.known_factor("0.5")])
  expect not has_same_value(two, [parse.known_factor(each("3", "{prime + 2}"))])
}
