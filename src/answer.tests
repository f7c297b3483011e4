import ./samples { gold_chain }

expect Answer.of(gold_chain(["m^2 / 1.93 g"]))
  == Answer { rounded: "0.518", exact: "100/193", units: "m²" }
