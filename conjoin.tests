test "lists of each length are joined" {
  expect join(all_of([])).text == ""
  expect join(all_of(["tea"])).text == "tea"
  expect join(all_of(["tea", "milk"])).text == "tea and milk"
  expect join(one_of(["tea", "milk", "soda", "juice"])).text == "tea, milk, soda or juice"
}

test "a serial comma is only for three items or more" {
  options = Options { language: Language { ..english, has_serial_comma: true } }
  expect join(all_of(["tea", "milk"]), options).text == "tea and milk"
  expect join(all_of(["tea", "milk", "soda"]), options).text == "tea, milk, and soda"
}

test "spans count bytes" {
  list = join(all_of(["thé", "café"]))
  expect list.phrases.map(phrase => (phrase.span.start, phrase.span.end)) == [(0, 4), (9, 14)]
  expect list.text_at(list.phrases[1].span) == "café"
}

test "a problem says what's wrong" {
  expect "{Problem.blank_phrase}" == "a phrase is blank"
  expect "{Problem.empty_group}" == "a group inside another has no items"
}
