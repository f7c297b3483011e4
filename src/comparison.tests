import ./samples { gold_chain }

expect compare(gold_chain(["m^2 / 1.93 g"]))
  == "You did it in 1 factor, against the short chain's 4, by combining steps."

expect compare(gold_chain(["cm^3 / 19.3 g", "1 / 100 nm", "1e7 nm / cm", "(m / 100 cm)^2"]))
  == "You did it in 4 factors, just as the short chain does."

test "a longer chain is told which units it didn't need" {
  long = gold_chain(["kg / 1000 g", "L / 19.3 kg", "m^3 / 1000 L", "1 / 100 nm", "1e9 nm / m"])
  expect compare(long)
    .starts_with("You used 5 factors, and 4 are enough. It can be done without L or kg.")
}
