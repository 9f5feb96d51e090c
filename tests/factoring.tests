// Which ordinary words are shared.

import conjoin { Span, all_of, all_of_items, join, one_of, phrase }
import unicode
import ./support/helpers { own_parts_with_and, with_and, with_or }

test "shared beginnings and endings are said once" {
  expect with_or(["the red team", "the blue team", "the green team"])
    == "the red, blue or green team"
  expect with_and(["flights to Rome", "flights to Oslo"]) == "flights to Rome and Oslo"
  expect with_and(["to the airport", "from the airport"]) == "to and from the airport"
  expect with_and(["thé vert glacé", "thé noir glacé"]) == "thé vert and noir glacé"
}

test "words that only some items have aren't factored" {
  expect with_and(["red wine", "white wine", "beer"]) == "red wine, white wine and beer"
  expect with_and(["by bus", "on foot", "by train"]) == "by bus, on foot and by train"
}

test "only whole words that are spelled the same are shared" {
  expect with_and(["football", "handball"]) == "football and handball"
  expect with_and(["café", "cafè"]) == "café and cafè"
  expect with_and(["The cat", "the dog"]) == "The cat and the dog"
  expect with_or(["room 1", "room 10"]) == "room 1 or 10"
}

test "a phrase that another begins or ends with is left whole" {
  expect with_and(["ice cream", "vanilla ice cream"]) == "ice cream and vanilla ice cream"
  expect with_and(["ice cream cake", "ice cream"]) == "ice cream cake and ice cream"
  expect with_and(["term plan", "long-term plan"]) == "term plan and long-term plan"
  expect with_and(["the red team", "the red team"]) == "the red team and the red team"
  expect with_and(["the team", "the red team"]) == "the team and red team"
}

test "no item is left ending with an article or a colon" {
  expect with_and(["in the house", "on a house"]) == "in the house and on a house"
  expect with_and(["Ann: late", "Bob: late"]) == "Ann: late and Bob: late"
}

test "an ending is only shared if it follows each item in the same way" {
  expect with_or(["5 km", "50 km"]) == "5 or 50 km"
  expect with_or(["his car", "her car"]) == "his or her car"
  expect with_or(["the 5-year plan", "the annual plan"]) == "the 5-year or annual plan"
  expect with_and(["2 files", "2 old files"]) == "2 files and 2 old files"
  expect with_or(["not late", "not very late"]) == "not late or not very late"
  expect with_and(["tea with milk", "skimmed milk"]) == "tea with milk and skimmed milk"
  expect with_and(["fans of the red team", "the blue team"])
    == "fans of the red team and the blue team"
}

test "nothing is cut inside brackets or quotation marks" {
  expect with_and(["tea (very hot)", "tea (very cold)"]) == "tea (very hot) and (very cold)"
  expect with_and(["“old red car”", "“old blue car”"]) == "“old red car” and “old blue car”"
  expect with_and(["'old red car'", "'old blue car'"]) == "'old red car' and 'old blue car'"
  expect with_or(["Ann's red car", "Ann's blue car"]) == "Ann's red or blue car"
}

test "no word with a bracket or a quotation mark is shared" {
  mark = each("(", ")", "[", "<", ">", "\"", "`", "“", "”", "’")
  expect with_and(["{mark}x red", "{mark}x blue"]) == "{mark}x red and {mark}x blue"
  expect with_and(["red x{mark}", "blue x{mark}"]) == "red x{mark} and blue x{mark}"
}

test "only a lone, ordinary space is a place to cut" {
  space = each("  ", "\u{a0}", "\t", " \n")
  expect with_and(["red{space}car", "blue{space}car"]) == "red{space}car and blue{space}car"
}

test "no item is left with only an invisible character" {
  blank = each("\u{a0}", "\u{200b}", "\u{200e}")
  expect with_and(["by bus", "by {blank}"]) == "by bus and by {blank}"
}

test "no invisible character counts as a word, or hides one" {
  for code in 0..0x11_0000 {
    c = Char.of(u32(code)) else continue
    if "{c}".is_blank() { continue }
    if unicode.is_default_ignorable(c) or unicode.category(c) == :control {
      expect own_parts_with_and(["by bus", "by {c}{c}"])[1] == "by {c}{c}"
      expect own_parts_with_and(["red bus", "{c}{c} bus"])[1] == "{c}{c} bus"
      expect own_parts_with_and(["by {c}bus{c} now", "by {c}car{c} now"])[1] == "{c}car{c}"
    }
  }
}

test "phrases with separators of their own share only a lead-in" {
  expect with_and(["flights to San Jose, California", "flights to San Diego, California"])
    == "flights to San Jose, California; and San Diego, California"
  expect with_and(["May 1, 2020", "May 2, 2020"]) == "May 1, 2020; and May 2, 2020"
  expect with_or(["to and from Rome", "to and from Oslo"])
    == "to and from Rome, or to and from Oslo"
}

test "each group is factored by itself" {
  list = join(all_of_items([one_of(["the red team", "the blue team"]), phrase("the green team")]))
  expect list.text == "either the red or blue team, and the green team"
  expect list.restore() == ["the red team", "the blue team", "the green team"]
}

test "a group of one is factored as its phrase would be" {
  list = join(all_of_items([one_of(["by bus"]), phrase("by train")]))
  expect list.text == "by bus and train"
  expect list.groups == [Span { start: 0, end: 16 }, Span { start: 3, end: 6 }]
}

type Word = red | blue | team

// Each phrase has one word of its own, so all the rest should be shared.
test "every ordinary word in common is factored out" (before: List<Word>, after: List<Word>) {
  beginning = before.map(word => "{word.name} ").join("")
  ending = after.map(word => " {word.name}").join("")
  list = join(all_of(["{beginning}old{ending}", "{beginning}odd{ending}"]))
  expect list.text == "{beginning}old and odd{ending}"
}
