// Counts stay with their items, numbers stay whole, and an "and" list shares no amount.

import conjoin { Options, all_of, all_of_items, english, join, one_of, one_of_items, phrase }
import random
import ./support/awkward_lists { join_visible, random_awkward_item }
import ./support/choices { each_number }
import ./support/helpers { own_parts_with_and, with_and, with_or }
import ./support/languages { czech, japanese, wordy }

test "a count stays with its item" {
  expect with_and(["2 new files", "2 old files"]) == "2 new and 2 old files"
  expect with_and(["Two new files", "Two old files"]) == "Two new and Two old files"
  expect with_and(["with a red car", "with a blue car"]) == "with a red and a blue car"
}

test "a count stays with its item if it has a hyphen or a sign, or only one item has it" {
  expect with_and(["twenty-one red cars", "twenty-one blue cars"])
    == "twenty-one red and twenty-one blue cars"
  expect with_and(["$5 for Ann", "$5 for Bob"]) == "$5 for Ann and $5 for Bob"
  expect with_and(["2 new files", "old files"]) == "2 new files and old files"
}

test "a count is never left to cover another item" {
  count = if each(true, false) { each_number() } else { "either" }
  lead_in = each("", "with ")
  expect own_parts_with_and(["{lead_in}{count} red cars", "{lead_in}{count} blue cars"])
    == ["{count} red", "{count} blue"]
  expect own_parts_with_and(["{lead_in}{count} red cars", "{lead_in}blue cars"])
    == ["{count} red cars", "blue cars"]
}

test "a number is recognized after an ordinary space, but not after a no-break space" {
  expect with_or(["route 66 north", "route 66 south"]) == "route 66 north or 66 south"
  expect with_or(["route\u{a0}66 north", "route\u{a0}66 south"]) == "route\u{a0}66 north or south"
}

test "a number of several parts isn't cut in two" {
  expect with_or(["1 1/2 cups", "2 1/2 cups"]) == "1 1/2 or 2 1/2 cups"
  expect with_or(["10 000 km", "20 000 km"]) == "10 000 or 20 000 km"
  expect with_or(["one-third", "one-half"]) == "one-third or one-half"
}

test "a number isn't cut at its hyphens" {
  expect with_and(["twenty-one", "thirty-one"]) == "twenty-one and thirty-one"
  expect with_and(["twenty-one", "twenty-two"]) == "twenty-one and twenty-two"
  expect with_and(["twenty-one-day", "thirty-one-day"]) == "twenty-one- and thirty-one-day"
}

test "each item keeps the whole of its number" {
  gap = each(" ", "-")
  (first, second) = each(("10", "20"), ("$1", "$2"), ("1 200", "3 200"), ("twenty", "thirty"))
  (rest, unit) = if each(true, false) {
    (each("000", "500.25", "1/2", "½"), each("", " km", "-km race"))
  } else {
    (each("one", "five"), each("", " km"))
  }

  lead_in = each("", "about ")
  numbers: List<Text> = ["{first}{gap}{rest}", each("{second}{gap}{rest}", "{first}{gap}ninth")]
  parts = own_parts_with_and(numbers.map(number => "{lead_in}{number}{unit}"))
  expect parts[0].contains(numbers[0]) and parts[1].contains(numbers[1])
}

test "what only follows a number can still be shared" {
  expect with_or(["May 1 2020", "May 2 2020"]) == "May 1 or 2 2020"
  expect with_or(["2 5-year plans", "3 5-year plans"]) == "2 or 3 5-year plans"
  expect with_or(["ten one-km races", "twenty one-km races"]) == "ten or twenty one-km races"
  expect with_or(["$5 each", "$6 each"]) == "$5 or $6 each"
}

test "an amount in the ending is said for each item under \"and\"" {
  expect with_and(["Ann paid $5", "Bob paid $5"]) == "Ann paid $5 and Bob paid $5"
  expect with_and(["added 3 files", "deleted 3 files"]) == "added 3 files and deleted 3 files"
}

test "a group whose ending has an amount doesn't share its beginning either" {
  options = Options { plurals: Map.of_pairs([("team", "teams")]) }
  expect with_and(["the red team won two games", "the blue team won two games"], options)
    == "the red team won two games and the blue team won two games"
}

test "an amount is shared under \"or\"" {
  expect with_or(["Ann paid $5", "Bob paid $5"]) == "Ann or Bob paid $5"
}

test "a nested group's own conjunction decides whether it shares an amount" {
  payments: List<Text> = ["Ann paid $5", "Bob paid $5"]
  expect join(one_of_items([phrase("Cy paid"), all_of(payments)])).text
    == "Cy paid or both Ann paid $5 and Bob paid $5"
  expect join(all_of_items([phrase("Cy paid"), one_of(payments)])).text
    == "Cy paid and either Ann or Bob paid $5"
}

test "an ending is still shared if its only number is a final year, or it has none" {
  expect with_and(["3 March 2026", "4 March 2026"]) == "3 and 4 March 2026"
  expect with_and(["old 5-year bond", "new 5-year bond"]) == "old and new 5-year bond"
  expect with_and(["added 3 files", "deleted 2 files"]) == "added 3 and deleted 2 files"
}

test "a number that wouldn't have been shared doesn't keep other words from being shared" {
  expect with_and(["by Ann: 5 points", "by Bob: 5 points"]) == "by Ann: 5 and Bob: 5 points"
  expect with_and(["we paid for 3 seats", "we got 3 seats"])
    == "we paid for 3 seats and got 3 seats"
}

test "a number anywhere in an ending is said for each item under \"and\", and once under \"or\"" {
  before = each(" ", " won ", "-led team won about ")
  ending = "{before}{each_number()}{each("", " games", " 2026", " games in 2026")}"
  phrases: List<Text> = ["the red{ending}", "the blue{ending}"]
  expect own_parts_with_and(phrases) == phrases
  expect with_or(phrases).count(ending) == 1
}

test "only four plain digits that come last are taken for a year" {
  number =
    each("2026", "0000", "999", "20260", "$2026", "$202", "2026.", "20.6", "-2026", "٢٠٢٦", "٢٦")
  after = each("", " ", " times", " 2027")
  phrases: List<Text> = ["Ann won {number}{after}", "Bob won {number}{after}"]
  is_year = number is "2026" | "0000" and after.is_blank()
  expect own_parts_with_and(phrases) == if is_year { ["Ann", "Bob"] } else { phrases }
}

test "an \"and\" list has each number and linking word as often as its phrases do" (seed: u32) {
  language = each(english, czech, japanese, wordy)
  var rng = random.new(seed)
  for _ in 0..50 {
    var phrases = List<Text>()
    _ = random_awkward_item(edit rng, 0, edit phrases)
    list = join_visible(all_of(phrases), phrases, language) else continue
    for word in ["2", "€5", "½", "&"] {
      expect list.text.count(word) >= phrases.sum(text => " {text} ".count(" {word} "))
    }
  }
}
