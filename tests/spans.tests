// The spans say where each phrase went, and the phrases can be read back from them.

import conjoin { Placement, Shared, Span, all_of, all_of_items, english, join, one_of }
import random
import ./support/awkward_lists {
  as_read, awkward_names, is_invisible, join_visible, random_awkward_item,
}
import ./support/helpers { own_parts, texts_at }
import ./support/languages { czech, japanese, wordy }

test "spans count bytes" {
  list = join(all_of(["thé", "café"]))
  expect list.phrases.map(phrase => (phrase.span.start, phrase.span.end)) == [(0, 4), (9, 14)]
  expect list.text_at(list.phrases[1].span) == "café"
}

test "a placement has the item's own words and those that it shares" {
  expect join(one_of(["the red team", "the blue team"])).phrases[1] == Placement {
    span: Span { start: 11, end: 15 },
    beginning: Shared { span: Span { start: 0, end: 4 } },
    ending: Shared { span: Span { start: 15, end: 20 } },
  }
}

test "each phrase and each group has a span" {
  list = join(all_of_items([one_of(["bread"]), one_of(["soup", "salad"])]))
  expect own_parts(list) == ["bread", "soup", "salad"]
  expect texts_at(list, list.groups) == [list.text, "bread", "either soup or salad"]
}

test "phrases can be read back in order, and names stay whole" (seed: u32) {
  language = each(english, czech, japanese, wordy)
  gathers_runs = each(false, true)
  var rng = random.new(seed)
  for _ in 0..50 {
    var phrases = List<Text>()
    item = random_awkward_item(edit rng, 3, edit phrases)
    list = join_visible(item, phrases, language, gathers_runs) else continue
    expect list.restore() == phrases
    for index, placement in list.phrases {
      own_part = list.text_at(placement.span)
      parts: List<Text> = [
        as_read(list, placement.beginning),
        own_part,
        as_read(list, placement.ending),
      ]
      expect parts.join("") == phrases[index]
      expect not is_invisible(own_part)
      expect index == 0 or list.phrases[index - 1].span.end < placement.span.start
      for name in awkward_names {
        expect parts.sum(part => part.count(name)) == phrases[index].count(name)
      }
    }
  }
}
