// A protected name is never split, made plural or given the capital.

import conjoin { Options, all_of, join, one_of_items, phrase }
import ./support/helpers { protecting, starting, with_and }

test "a name in any item stops a shared beginning short" {
  trips: List<Text> = ["trips to New York", "trips to New Jersey"]
  expect with_and(trips) == "trips to New York and Jersey"
  expect with_and(trips, protecting([each("New York", "New Jersey")]))
    == "trips to New York and New Jersey"
}

test "a name stops a shared ending short" {
  expect with_and(["North Korea policy", "South Korea policy"], protecting(["South Korea"]))
    == "North Korea and South Korea policy"
}

test "a name isn't split at its hyphen" {
  expect with_and(["Coca-Cola", "Pepsi-Cola"], protecting(["Coca-Cola"]))
    == "Coca-Cola and Pepsi-Cola"
  expect with_and(["for Jean-Luc", "for Jean-Paul"], protecting(["Jean-Paul"]))
    == "for Jean-Luc and Jean-Paul"
}

test "a whole name can be shared" {
  expect with_and(["New York buses", "New York trains"], protecting(["New York"]))
    == "New York buses and trains"
}

test "names that overlap or come twice are all kept" {
  expect with_and(["to New York City", "to New York State"], protecting(["New York", "York City"]))
    == "to New York City and New York State"
  expect with_and(["Bora Bora Bora", "Bora Bora Beach"], protecting(["Bora Bora"]))
    == "Bora Bora Bora and Bora Bora Beach"
}

test "an empty name, or one that isn't there, changes nothing" {
  expect with_and(["by bus", "by train"], protecting(["", "by train or plane"]))
    == "by bus and train"
}

test "a protected name isn't made plural" {
  options = Options {
    plurals: Map.of_pairs([("theory", "theories"), ("Lake", "Lakes")]),
    protected_names: ["string theory", "Salt Lake"],
  }

  expect with_and(["old string theory", "new string theory"], options)
    == "old and new string theory"
  expect with_and(["Salt Lake City", "Salt Lake County"], options) == "Salt Lake City and County"
}

test "a protected name keeps its small letter" {
  named = protecting(["eBay", "van Gogh", "'s-Hertogenbosch"], starting)
  expect with_and(["eBay", "Etsy"], starting) == "EBay and Etsy"
  expect with_and(["eBay", "Etsy"], named) == "eBay and Etsy"
  expect with_and(["eBayers", "others"], named) == "eBayers and others"
  expect with_and(["eBay; Etsy", "shops"], named) == "(eBay; Etsy) and shops"
  expect with_and(["van Gogh prints", "van Gogh books"], named) == "van Gogh prints and books"
  expect with_and(["'s-Hertogenbosch", "Breda"], named) == "'s-Hertogenbosch and Breda"
  expect with_and(["shop 1", "shop 2"], Options {
    ..named,
    plurals: Map.of_pairs([("shop", "eBays")]),
  }) == "eBays 1 and 2"
}

test "a name that the letter isn't in doesn't stop the capital" {
  expect with_and(["vans", "van Gogh"], protecting(["van Gogh", ""], starting))
    == "Vans and van Gogh"
  expect with_and(["on eBay", "on Etsy"], protecting(["eBay"], starting)) == "On eBay and Etsy"
  expect with_and(["“tea”", "milk"], protecting(["“", "ea"], starting)) == "“Tea” and milk"
}

test "a name that only the list's own words spell doesn't stop the capital" {
  named = protecting(["salt and pepper", "bot"], starting)
  expect with_and(["salt", "pepper"], named) == "Salt and pepper"
  expect join(one_of_items([all_of(["bot", "user"]), phrase("guest")]), named).text
    == "Both bot and user, or guest"
}
