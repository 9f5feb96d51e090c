// What goes between a list's items.

import conjoin { Language, Options, all_of, english, join, one_of }
import random
import ./support/awkward_lists { join_visible, random_awkward_item }
import ./support/languages { czech, japanese, wordy }

test "lists of each length are joined" {
  expect join(all_of([])).text == ""
  expect join(all_of(["tea"])).text == "tea"
  expect join(all_of(["tea", "milk"])).text == "tea and milk"
  expect join(one_of(["tea", "milk", "soda", "juice"])).text == "tea, milk, soda or juice"
}

test "a serial comma is only for three items or more" {
  options = Options { language: Language { ..english, has_serial_comma: true } }
  expect join(all_of(["tea", "milk"]), options).text == "tea and milk"
  expect join(all_of(["tea", "milk", "soda"]), options).text == "tea, milk, and soda"
}

test "a comma in any item makes the list use semicolons" {
  expect join(all_of(["Paris, Texas", "Rome", "Oslo"])).text == "Paris, Texas; Rome; and Oslo"
  expect join(one_of(["Rome", "Paris, Texas"])).text == "Rome; or Paris, Texas"
  expect join(all_of(["1,000", "200", "30"])).text == "1,000; 200; and 30"
}

test "an item with its own conjunction is set off by a comma" {
  expect join(all_of(["salt and pepper", "oil"])).text == "salt and pepper, and oil"
  expect join(one_of(["tea", "soda", "gin and tonic"])).text == "tea, soda, or gin and tonic"
  expect join(all_of(["sand", "ore"])).text == "sand and ore"
}

test "an item with a semicolon goes in brackets, unless it's alone" {
  expect join(all_of(["stop; look", "listen"])).text == "(stop; look) and listen"
  expect join(all_of(["stop; look"])).text == "stop; look"
}

test "if any phrase has a comma, there's a semicolon between every two" (seed: u32) {
  language = each(english, czech, japanese, wordy)
  var rng = random.new(seed)
  for _ in 0..50 {
    var phrases = List<Text>()
    item = random_awkward_item(edit rng, 0, edit phrases)
    list = join_visible(item, phrases, language) else continue
    has_comma = phrases.any(text => text.has(',') or text.contains(language.comma))
    for index in 1..phrases.size {
      between = list.text[list.phrases[index - 1].span.end..list.phrases[index].span.start]
      expect between.contains(language.semicolon) == has_comma
    }
  }
}
