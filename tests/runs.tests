// Runs in a finished list. src/runs.tests tries the search for a single run.

import conjoin {
  Language, Options, all_of, all_of_items, english, join, one_of, one_of_items, phrase,
}
import random
import ./support/helpers { own_parts, texts_at, with_and, with_or }
import ./support/languages { czech, german, japanese, wordy }
import ./support/run_model { Sharing, random_item_with_runs, sharing_of }

const options = Options {
  plurals: Map.of_pairs([("team", "teams"), ("server", "servers"), ("chapter", "chapters")]),
  gathers_runs: true,
}

const mixed: List<Text> = [
  "the red team", "the blue team", "the web server", "the mail server", "Ann",
]

test "neighbors in a mixed list share their words" {
  list = join(all_of(mixed), options)
  expect list.text == "the red and blue teams, the web and mail servers, and Ann"
  expect own_parts(list) == ["red", "blue", "web", "mail", "Ann"]
  expect list.restore() == mixed
  expect texts_at(list, list.groups) == [list.text]
  expect texts_at(list, list.runs) == ["the red and blue teams", "the web and mail servers"]
}

test "there are no runs unless they're asked for" {
  list = join(all_of(mixed), Options { plurals: options.plurals })
  expect list.text == "the red team, the blue team, the web server, the mail server and Ann"
  expect list.runs.is_empty()
}

test "a run is punctuated as one item of the list around it" {
  expect with_and(["the red team", "the blue team", "the green team", "the referee"], options)
    == "the red, blue and green teams; and the referee"
}

test "a run that's first, or that shares a beginning, has no opener" {
  expect with_and(["the preface", "chapter 1", "chapter 2"], options)
    == "the preface, and chapters 1 and 2"
  expect with_and(["first-order", "second-order", "linear"], options)
    == "first- and second-order, and linear"
  expect with_or(["the referee", "the red team", "the blue team"], options)
    == "the referee, or the red or blue team"
  expect with_or(["private", "state-owned", "state-run"], options)
    == "private, or state-owned or -run"
}

test "a later run that shares no beginning opens as a nested group would" {
  list = join(all_of(["tea", "red wine", "white wine", "beer"]), options)
  expect list.text == "tea, both red and white wine, and beer"
  expect texts_at(list, list.runs) == ["both red and white wine"]

  drinks: List<Text> = ["tea", "red wine", "white wine"]
  either_way = Options {
    ..options,
    language: Language { ..english, has_serial_comma: each(false, true) },
  }

  expect with_and(drinks, either_way) == "tea and both red and white wine"
  expect with_or(drinks, either_way) == "tea or either red or white wine"

  more = drinks + ["port wine"]
  expect with_and(more, options) == "tea; and red, white and port wine"
  expect with_or(more, options) == "tea; or either red, white or port wine"
}

test "runs are found from the left" {
  expect with_and(["red wine", "white wine", "white bread"], options)
    == "red and white wine, and white bread"
  expect with_and(["the old red team", "the old blue team", "the green team", "Ann"], options)
    == "the old red and blue teams, the green team, and Ann"
  expect with_and(["the green team", "the old red team", "the old blue team", "Ann"], options)
    == "the green, old red and old blue teams; and Ann"
}

test "a group that shares a main word, or has no neighbors that would, has no runs" {
  (item, text) = each(
    (
      all_of(["the old red team", "the old blue team", "the green team"]),
      "the old red, old blue and green teams",
    ),
    (one_of(["by bus", "by train", "by air"]), "by bus, train or air"),
    (one_of(["by bus", "by train", "on foot"]), "by bus, by train or on foot"),
    (all_of(["the red team", "Ann", "the blue team"]), "the red team, Ann and the blue team"),
    (
      all_of(["flights to Paris, Texas", "flights to Rome", "flights to Oslo"]),
      "flights to Paris, Texas; Rome; and Oslo",
    ),
  )
  list = join(item, options)
  expect list.text == text and list.runs.is_empty()
}

test "no run splits a name, shares an amount or takes a phrase with a comma" {
  expect with_or(["New York", "New Haven", "Boston"], Options {
    ..options,
    protected_names: ["New York"],
  }) == "New York, New Haven or Boston"

  expect with_and(["Ann paid $5", "Bob paid $5", "Cy left"], options)
    == "Ann paid $5, Bob paid $5 and Cy left"
  expect with_and(
    ["flights to Paris, Texas", "flights to Rome", "the red team", "the blue team"],
    options,
  ) == "flights to Paris, Texas; flights to Rome; and the red and blue teams"
}

test "a run can stand beside a nested group, but doesn't reach across one" {
  (red, blue, choice) = (phrase("the red team"), phrase("the blue team"), one_of(["Ann", "Bob"]))
  list = join(all_of_items([red, blue, choice]), options)
  expect list.text == "the red and blue teams, and either Ann or Bob"
  expect texts_at(list, list.groups) == [list.text, "either Ann or Bob"]
  expect texts_at(list, list.runs) == ["the red and blue teams"]
  expect join(all_of_items([red, choice, blue]), options).text
    == "the red team, either Ann or Bob, and the blue team"
}

test "a group of one joins a run as its item would, and keeps its span" {
  list =
    join(all_of_items([phrase("the red team"), all_of(["the blue team"]), phrase("Ann")]), options)
  expect list.text == "the red and blue teams, and Ann"
  expect texts_at(list, list.groups) == [list.text, "blue"]
}

test "a nested group's pattern goes by the items that it was given" {
  inner = all_of(["the red team", "the blue team", "the referee"])
  list = join(one_of_items([phrase("Ann"), inner]), options)
  expect list.text == "Ann; or the red and blue teams, and the referee"
  expect texts_at(list, list.runs) == ["the red and blue teams"]
}

test "a run is written in the language's own patterns" {
  expect with_and(["Tee", "roter Wein", "weißer Wein"], Options { ..options, language: german })
    == "Tee und sowohl roter als auch weißer Wein"
  expect with_or(["červené víno", "bílé víno", "čaj"], Options { ..options, language: czech })
    == "červené, nebo bílé víno; nebo čaj"
  expect with_and(["the red team", "the blue team", "Ann"], Options { ..options, language: wordy })
    == "the red as well as blue teams ، as well as Ann"
}

// Each four that are judged share "go" and no ending. All seven together would also share "z 5",
// and since that has a number, they would share nothing.
const alike_by_fours: List<Text> = [
  "go up to x y of z 5",
  "go far x y of z 5",
  "go x y of z 5",
  "go Big x y of z 5",
  "go x y of z 5",
  "go back x y of z 5",
  "go box y of z 5",
]

test "a run shares the words that it was judged to, but is never the whole of its group" {
  with_name = Options { ..options, protected_names: ["Big x y of"] }
  expect with_and(alike_by_fours + ["Ann"], with_name).count("go ") == 1

  list = join(all_of(alike_by_fours), with_name)
  expect list.text.count("go ") == 7 and list.runs.is_empty()
}

test "runs and their shared words are those that the model finds, at every depth" (seed: u32) {
  gathering = Options {
    language: each(english, czech, german, japanese, wordy),
    plurals: Map.of_pairs([("team", "teams")]),
    protected_names: ["New York"],
    gathers_runs: true,
  }

  var rng = random.new(seed)
  for _ in 0..10 {
    item = random_item_with_runs(edit rng, 3)
    var expected = Sharing {}
    expected.add_expected(item, gathering)
    expect sharing_of(join(item, gathering)) == expected
  }
}
