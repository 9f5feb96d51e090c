import conjoin { Options, all_of, all_of_items, join, one_of, one_of_items, phrase }
import ./support/helpers { with_and, with_or }

test "an amount in the ending is said for each item under \"and\"" {
  expect with_and(["Ann paid $5", "Bob paid $5"]) == "Ann paid $5 and Bob paid $5"
  expect with_and(["added 3 files", "deleted 3 files"]) == "added 3 files and deleted 3 files"
}

test "such a group doesn't share its beginning either" {
  options = Options { plurals: Map.of_pairs([("team", "teams")]) }
  expect with_and(["the red team won two games", "the blue team won two games"], options)
    == "the red team won two games and the blue team won two games"
}

test "an amount is shared under \"or\"" {
  expect with_or(["Ann paid $5", "Bob paid $5"]) == "Ann or Bob paid $5"
}

test "a nested group's own conjunction decides whether it shares an amount" {
  payments: List<Text> = ["Ann paid $5", "Bob paid $5"]
  expect join(one_of_items([phrase("Cy paid"), all_of(payments)])).text
    == "Cy paid or both Ann paid $5 and Bob paid $5"
  expect join(all_of_items([phrase("Cy paid"), one_of(payments)])).text
    == "Cy paid and either Ann or Bob paid $5"
}

test "an ending is still shared if its only number is a final year, or it has none" {
  expect with_and(["3 March 2026", "4 March 2026"]) == "3 and 4 March 2026"
  expect with_and(["old 5-year bond", "new 5-year bond"]) == "old and new 5-year bond"
  expect with_and(["added 3 files", "deleted 2 files"]) == "added 3 and deleted 2 files"
}

test "a number doesn't count if it wouldn't have been shared anyway" {
  expect with_and(["by Ann: 5 points", "by Bob: 5 points"]) == "by Ann: 5 and Bob: 5 points"
  expect with_and(["we paid for 3 seats", "we got 3 seats"])
    == "we paid for 3 seats and got 3 seats"
}

test "a number is recognized after an ordinary space, but not after a no-break space" {
  expect with_or(["route 66 north", "route 66 south"]) == "route 66 north or 66 south"
  expect with_or(["route\u{a0}66 north", "route\u{a0}66 south"]) == "route\u{a0}66 north or south"
}
