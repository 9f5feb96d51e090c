// Blank phrases and empty groups are refused, and nothing else is.

import conjoin { Item, Options, Problem, all_of, all_of_items, join, one_of, one_of_items, phrase }
import unicode
import ./support/helpers { with_and }

test "an item with nothing to say is refused" {
  expect join(all_of(["tea", each("", " \t")])) fails :blank_phrase
  expect join(all_of_items([phrase("tea"), one_of([])])) fails :empty_group
}

test "an empty name in direction marks is refused as blank" {
  expect join(all_of(["tea", "\u{2068}{each("", " ")}\u{2069}"])) fails :blank_phrase
}

test "a name in direction marks is written as it was given" {
  expect with_and(["tea", "\u{2068}Ann\u{2069}"]) == "tea and \u{2068}Ann\u{2069}"
}

test "a phrase is refused exactly when all of its characters are invisible" {
  options = Options {}
  for code in 0..0x11_0000 {
    c = Char.of(u32(code)) else continue
    item = phrase("\u{2068}{c} {c}\u{2069}")
    if "{c}".is_blank() or unicode.is_default_ignorable(c) or unicode.category(c) == :control {
      expect join(item, options) fails :blank_phrase
    } else {
      expect join(item, options) succeeds
    }
  }
}

test "an invisible phrase is refused at any depth, and in any place" {
  var item = phrase(each("\u{200e}", "\u{ad}\u{a0}\u{7}\u{200b}"))
  for _ in 0..each(0..4) {
    var items = List.filled(each(0..3), phrase("tea"))
    items.insert(each(0..=items.size), item)
    item = if each(true, false) { all_of_items(items) } else { one_of_items(items) }
  }

  expect join(item) fails :blank_phrase
}

test "of two problems, the first from the left is named" {
  expect join(all_of_items([phrase("tea"), phrase(" "), all_of([])])) fails :blank_phrase
  expect join(all_of_items([phrase("tea"), all_of([]), phrase(" ")])) fails :empty_group
}

test "a problem says what's wrong" {
  expect "{Problem.blank_phrase}" == "a phrase is blank"
  expect "{Problem.empty_group}" == "a group inside another has no items"
}

test "any item and any options give a fragment or a problem" (item: Item, any_options: Options) {
  list = join(item, any_options) catch _ { return }
  expect list.restore().all(text => not text.is_blank())
  expect list.groups.all(span => list.text.slice(span.start, span.end) is not none)
}
