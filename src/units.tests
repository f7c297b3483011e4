test "each name stands for one unit" {
  for unit in Unit.all {
    for name in unit.names() { expect Unit.named(name) == unit }
  }
}

expect Unit.named("inches") == :inch and Unit.named("litres") == :liter
expect Unit.named("ms") is none and Unit.named("Mg") is none and Unit.named("") is none
