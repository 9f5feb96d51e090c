// A program that uses the package. It writes a few lines of a tournament's summary.

import conjoin { Fragment, Options, all_of, all_of_items, join, one_of, phrase }

// Uses the spans to put each item's own words in Markdown's bold.
fn with_bold_items(list: Fragment) -> Text {
  var marked = "", done = 0
  for placement in list.phrases {
    marked += "{list.text[done..placement.span.start]}**{list.text_at(placement.span)}**"
    done = placement.span.end
  }

  marked + list.text[done..]
}

fn main() {
  options = Options {
    plurals: Map.of_pairs([("team", "teams"), ("round", "rounds"), ("medal", "medals")]),
    protected_names: ["New York", "New Haven"],
  }

  teams = join(all_of(["the red team", "the blue team", "the green team"]), options)
  Console.print("We welcome {with_bold_items(teams)}.")

  origins = join(all_of(["from New York", "from New Haven"]), options)
  Console.print("Players came {origins.text}.")

  rounds = join(all_of(["round 1", "round 2"]), options)
  venues = join(one_of(["in Albany, New York", "in Salem, Oregon", "in Boston"]), options)
  Console.print("They play {rounds.text} {venues.text}.")

  lunch = join(all_of_items([phrase("bread"), one_of(["tomato soup", "onion soup"])]), options)
  Console.print("Lunch is {lunch.text}.")

  medals = join(all_of(["the first-place medal", "the second-place medal"]), options)
  Console.print("At stake are {medals.text}.")
  Console.print("In full: {medals.restore().join(" / ")}")
}
