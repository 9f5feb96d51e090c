// A linking word such as "&" is never shared, or parted from the words beside it.

import conjoin { Language, Options, Vocabulary, all_of, english, join }
import ./support/helpers { own_parts, own_parts_with_and, with_and, with_or }
import ./support/languages { czech, german, japanese }

const nouns = Options { plurals: Map.of_pairs([("team", "teams")]) }

test "a phrase isn't cut beside an ampersand, which isn't shared" {
  expect with_and(["Sales & Marketing", "Product Marketing"])
    == "Sales & Marketing and Product Marketing"
  expect with_and(["Health & Safety", "Health Insurance"]) == "Health & Safety and Health Insurance"
  expect with_and(["Research & Development", "Sales & Development"])
    == "Research & Development and Sales & Development"
}

test "a phrase isn't cut beside a dash, a conjunction with capitals or a listed linking word" {
  expect with_and(["Leeds - North", "Far North"]) == "Leeds - North and Far North"
  expect with_and(["Terms And Conditions", "Weather Conditions"])
    == "Terms And Conditions and Weather Conditions"
  expect with_or(["cheap but slow", "very slow"]) == "cheap but slow or very slow"
}

test "words further from a linking word are still shared" {
  list = join(all_of(["the Sales & Marketing team", "the Product Marketing team"]), nouns)
  expect list.text == "the Sales & Marketing and Product Marketing teams"
  expect own_parts(list) == ["Sales & Marketing", "Product Marketing"]
}

test "part of a longer word isn't a linking word" {
  word = each("R&D", "C++", "I/O", "debut", "gover\u{ad}nor", "Andes", "all-but")
  expect with_and(["{word} team", "sales team"], nouns) == "{word} and sales teams"
}

test "a linking word calls for no comma, and a lead-in stops short of one" {
  link = each("&", "And", "but")
  expect with_or(["salt {link} pepper", "oil"]) == "salt {link} pepper or oil"
  expect with_or(["by bus to {link} from Rome", "by bus to Paris, Texas"])
    == "by bus to {link} from Rome; or bus to Paris, Texas"
}

test "a language may list its own linking words, and doesn't get English's" {
  vocabulary = Vocabulary { linking_words: [each("außer", "Außer")] }
  options = Options { language: Language { ..german, vocabulary } }
  link = each("außer", "Außer", "AUSSER")
  expect with_or(["alle {link} Ann", "nur Ann"], options) == "alle {link} Ann oder nur Ann"

  // The last of these is only part of a conjunction.
  word = each("but", "And", "Auch")
  expect with_or(["{word} Ann", "nur Ann"], options) == "{word} oder nur Ann"
}

test "a conjunction at the edge of a phrase is neither shared nor left alone" {
  expect with_or(["and red", "and blue"]) == "and red or and blue"
  expect with_or(["logical and", "logical xor"]) == "logical and or logical xor"
  expect with_or(["and gates", "xor gates"]) == "and gates or xor gates"
}

// Puts a linking word at every place in one or both of two phrases that differ in one word. Each
// item has to reach from that word to those beside any linking word, and no further.
fn expect_kept_with_neighbors(link: Str, language: Language, before: Str = " ", after: Str = " ") {
  var rows = List<List<Text>>(), first = 3, last = 3
  for own_word in ["x", "y"] {
    var row: List<Text> = ["b ", "c ", "d ", "{own_word} ", "e ", "f ", "g "]
    if each(true, false) {
      place = each(0..=7)
      if place == 0 {
        row[0] = "{link}{after}{row[0]}"
      } else {
        row[place - 1] = "{row[place - 1].trim()}{before}{link}{after}"
      }

      first = min(first, max(place - 1, 0))
      last = max(last, min(place, 6))
    }

    rows.push(row)
  }

  expect own_parts_with_and(rows.map(row => Text(row.join("").trim())), language)
    == rows.map(row => Text(row[first..last + 1].join("").trim()))
}

test "a sign that links words stays with them, in every language" {
  expect_kept_with_neighbors(each("&", "+", "/", "-", "–", "—"), each(english, german, japanese))
}

test "a language's own linking word stays with its neighbors, with any capitals" {
  (language, word) = each(
    (english, "and"),
    (english, "or"),
    (english, "and/or"),
    (english, "nor"),
    (english, "but"),
    (german, "oder"),
    (czech, "nebo"),
    (czech, "tak"),
  )
  link = each(
    word.upper_ascii(),
    word[..1].upper_ascii() + word[1..],
    word[..1] + word[1..].upper_ascii(),
  )
  expect_kept_with_neighbors(link, language)
}

test "no kind of space or invisible character hides a linking word" {
  mark = each("", "\u{200e}", "\u{2060}")
  (before, after) = each((" ", " "), ("\u{a0}", " "), (" ", "\u{a0}"), ("\u{2009}", "\t"))
  expect_kept_with_neighbors("{mark}{each("–", "nor")}{mark}", english, before, after)
}
