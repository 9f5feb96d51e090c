// Returns how many of these phrases are in a run that starts with the first.
fn run_size(phrases: [Text], conjunction: Conjunction = :all_of) -> Int {
  items = phrases.map(text => Item.phrase(text))
  find_at_start(items, conjunction, Options { gathers_runs: true })?.phrases.size else 0
}

test "a run starts with two neighbors that would share a main word" {
  expect run_size(["red wine", "white wine", "beer"]) == 2
  expect run_size(["chapter 1", "chapter 2"]) == 2
  expect run_size(["tea", "red wine", "white wine"]) == 0
  expect run_size(["red wine"]) == 0
}

test "an article, a determiner or a preposition isn't a main word" {
  shared =
    each("the", "The", "our", "by", "in all the", "in\u{a0}the", "\u{200e}the", "in \u{200e} the")
  expect run_size(["{shared} bus", "{shared} train"]) == 0
  expect run_size(["{shared} old bus", "{shared} old train"]) == 2
}

test "each hyphenated part is judged by itself" {
  expect run_size(["first-order", "second-order"]) == 2
  expect run_size(["state-owned", "state-run"]) == 2
  expect run_size(["over-the-counter pills", "over-the-counter drops"]) == 2
  expect run_size(["over-the-counter", "over-the-air"]) == 0
  expect run_size(["walk-in", "drive-in"]) == 0
}

test "a run goes on while it would share exactly the same words" {
  teams: List<Text> = ["the old red team", "the old blue team", "the old green team"]
  expect run_size(teams + ["the old gray team"]) == 4
  expect run_size(teams + [each("the gray team", "the old gray van"), "the old gray team"]) == 3
}

test "a new phrase is judged beside the one before it" {
  expect run_size(["tea with jam", "tea with lemon", "tea with no sugar", "tea with milk"]) == 3
}

test "what neighbors would share depends on their conjunction" {
  expect run_size(["Ann paid $5", "Bob paid $5"], :all_of) == 0
  expect run_size(["Ann paid $5", "Bob paid $5"], :one_of) == 2
}

test "a phrase with separators of its own is never in a run" {
  compound = "flights to Paris{each(", ", "; ", " and ", " or ")}Texas"
  expect run_size([compound, "flights to Rome"]) == 0
  expect run_size(["flights to Rome", compound]) == 0
  expect run_size(["flights to Rome", "flights to Oslo", compound]) == 2
}
