import ./support/helpers { protecting, with_and }

test "a name in any item stops a shared beginning short" {
  trips: List<Text> = ["trips to New York", "trips to New Jersey"]
  expect with_and(trips) == "trips to New York and Jersey"
  expect with_and(trips, protecting([each("New York", "New Jersey")]))
    == "trips to New York and New Jersey"
}

test "a name stops a shared ending short" {
  expect with_and(["North Korea policy", "South Korea policy"], protecting(["South Korea"]))
    == "North Korea and South Korea policy"
}

test "a name isn't split at its hyphen" {
  expect with_and(["Coca-Cola", "Pepsi-Cola"], protecting(["Coca-Cola"]))
    == "Coca-Cola and Pepsi-Cola"
  expect with_and(["for Jean-Luc", "for Jean-Paul"], protecting(["Jean-Paul"]))
    == "for Jean-Luc and Jean-Paul"
}

test "a whole name can be shared" {
  expect with_and(["New York buses", "New York trains"], protecting(["New York"]))
    == "New York buses and trains"
}

test "names that overlap or come twice are all kept" {
  expect with_and(["to New York City", "to New York State"], protecting(["New York", "York City"]))
    == "to New York City and New York State"
  expect with_and(["Bora Bora Bora", "Bora Bora Beach"], protecting(["Bora Bora"]))
    == "Bora Bora Bora and Bora Bora Beach"
}

test "an empty name, or one that isn't there, changes nothing" {
  expect with_and(["by bus", "by train"], protecting(["", "by train or plane"]))
    == "by bus and train"
}
