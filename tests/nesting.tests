// How a group is written inside another.

import conjoin { all_of, all_of_items, join, one_of, one_of_items, phrase }

test "an opener is enough for a pair that comes last" {
  expect join(all_of_items([phrase("bread"), one_of(["soup", "salad"])])).text
    == "bread and either soup or salad"
  expect join(one_of_items([phrase("salad"), all_of(["bread", "soup"])])).text
    == "salad or both bread and soup"
}

test "a comma shows where an earlier pair ends" {
  expect join(all_of_items([one_of(["soup", "salad"]), phrase("bread")])).text
    == "either soup or salad, and bread"
  expect join(one_of_items([phrase("pie"), all_of(["bread", "soup"]), phrase("salad")])).text
    == "pie, both bread and soup, or salad"
}

test "a nested series has commas, so its list uses semicolons" {
  expect join(all_of_items([phrase("bread"), one_of(["soup", "salad", "pie"])])).text
    == "bread; and either soup, salad or pie"
}

test "brackets take over when the semicolon is already in use" {
  meal = all_of_items([phrase("bread"), one_of(["soup", "salad", "pie"])])
  expect join(one_of_items([meal, phrase("cake")])).text
    == "(bread; and either soup, salad or pie); or cake"
}

test "a group of one reads as its item does" {
  choice = all_of_items([one_of(["soup", "salad"])])
  expect join(choice).text == "soup or salad"
  expect join(all_of_items([one_of(["bread"]), choice])).text == "bread and either soup or salad"
}
