import conjoin { all_of, join, one_of }

test "a comma in any item makes the list use semicolons" {
  expect join(all_of(["Paris, Texas", "Rome", "Oslo"])).text == "Paris, Texas; Rome; and Oslo"
  expect join(one_of(["Rome", "Paris, Texas"])).text == "Rome; or Paris, Texas"
  expect join(all_of(["1,000", "200", "30"])).text == "1,000; 200; and 30"
}

test "an item with its own conjunction is set off by a comma" {
  expect join(all_of(["salt and pepper", "oil"])).text == "salt and pepper, and oil"
  expect join(one_of(["tea", "soda", "gin and tonic"])).text == "tea, soda, or gin and tonic"
  expect join(all_of(["sand", "ore"])).text == "sand and ore"
}

test "an item with a semicolon goes in brackets, unless it's alone" {
  expect join(all_of(["stop; look", "listen"])).text == "(stop; look) and listen"
  expect join(all_of(["stop; look"])).text == "stop; look"
}
