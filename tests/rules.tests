// Tries the rules in NOTES.md on generated input, by looking only at the text and its spans.

import conjoin { Item, Options, all_of, english, join }
import random
import ./support/awkward_lists {
  as_read, awkward_names, is_invisible, join_visible, random_awkward_item,
}
import ./support/languages { czech, japanese, wordy }

test "phrases can be read back in order, and names stay whole" (seed: u32) {
  language = each(english, czech, japanese, wordy)
  gathers_runs = each(false, true)
  var rng = random.new(seed)
  for _ in 0..50 {
    var phrases = List<Text>()
    item = random_awkward_item(edit rng, 3, edit phrases)
    list = join_visible(item, phrases, language, gathers_runs) else continue
    expect list.restore() == phrases
    for index, placement in list.phrases {
      own_part = list.text_at(placement.span)
      parts: List<Text> = [
        as_read(list, placement.beginning),
        own_part,
        as_read(list, placement.ending),
      ]
      expect parts.join("") == phrases[index]
      expect not is_invisible(own_part)
      expect index == 0 or list.phrases[index - 1].span.end < placement.span.start
      for name in awkward_names {
        expect parts.sum(part => part.count(name)) == phrases[index].count(name)
      }
    }
  }
}

test "if any phrase has a comma, there's a semicolon between every two" (seed: u32) {
  language = each(english, czech, japanese, wordy)
  var rng = random.new(seed)
  for _ in 0..50 {
    var phrases = List<Text>()
    item = random_awkward_item(edit rng, 0, edit phrases)
    list = join_visible(item, phrases, language) else continue
    has_comma = phrases.any(text => text.has(',') or text.contains(language.comma))
    for index in 1..phrases.size {
      between = list.text[list.phrases[index - 1].span.end..list.phrases[index].span.start]
      expect between.contains(language.semicolon) == has_comma
    }
  }
}

test "any item and any options give a fragment or a problem" (item: Item, any_options: Options) {
  list = join(item, any_options) catch _ { return }
  expect list.restore().all(text => not text.is_blank())
  expect list.groups.all(span => list.text.slice(span.start, span.end) is not none)
}

type Word = red | blue | team

// Each phrase has one word of its own, so all the rest should be shared.
test "every ordinary word in common is factored out" (before: List<Word>, after: List<Word>) {
  beginning = before.map(word => "{word.name} ").join("")
  ending = after.map(word => " {word.name}").join("")
  list = join(all_of(["{beginning}old{ending}", "{beginning}odd{ending}"]))
  expect list.text == "{beginning}old and odd{ending}"
}
