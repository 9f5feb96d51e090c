import conjoin { Language, Options, Vocabulary, all_of, join }
import ./support/helpers { own_parts, with_and, with_or }
import ./support/languages { german }

const nouns = Options { plurals: Map.of_pairs([("team", "teams")]) }

test "a phrase isn't cut beside an ampersand, which isn't shared" {
  expect with_and(["Sales & Marketing", "Product Marketing"])
    == "Sales & Marketing and Product Marketing"
  expect with_and(["Health & Safety", "Health Insurance"]) == "Health & Safety and Health Insurance"
  expect with_and(["Research & Development", "Sales & Development"])
    == "Research & Development and Sales & Development"
}

test "nor is it cut beside a dash, a conjunction with capitals or a word that English lists" {
  expect with_and(["Leeds - North", "Far North"]) == "Leeds - North and Far North"
  expect with_and(["Terms And Conditions", "Weather Conditions"])
    == "Terms And Conditions and Weather Conditions"
  expect with_or(["cheap but slow", "very slow"]) == "cheap but slow or very slow"
}

test "words further from a linking word are still shared" {
  list = join(all_of(["the Sales & Marketing team", "the Product Marketing team"]), nouns)
  expect list.text == "the Sales & Marketing and Product Marketing teams"
  expect own_parts(list) == ["Sales & Marketing", "Product Marketing"]
}

test "part of a longer word isn't a linking word" {
  word = each("R&D", "C++", "I/O", "debut", "gover\u{ad}nor", "Andes", "all-but")
  expect with_and(["{word} team", "sales team"], nouns) == "{word} and sales teams"
}

test "a linking word calls for no comma, and a lead-in stops short of one" {
  link = each("&", "And", "but")
  expect with_or(["salt {link} pepper", "oil"]) == "salt {link} pepper or oil"
  expect with_or(["by bus to {link} from Rome", "by bus to Paris, Texas"])
    == "by bus to {link} from Rome; or bus to Paris, Texas"
}

test "a language may list its own linking words, and doesn't get English's" {
  vocabulary = Vocabulary { linking_words: [each("außer", "Außer")] }
  options = Options { language: Language { ..german, vocabulary } }
  link = each("außer", "Außer", "AUSSER")
  expect with_or(["alle {link} Ann", "nur Ann"], options) == "alle {link} Ann oder nur Ann"

  // The last of these is only part of a conjunction.
  word = each("but", "And", "Auch")
  expect with_or(["{word} Ann", "nur Ann"], options) == "{word} oder nur Ann"
}
