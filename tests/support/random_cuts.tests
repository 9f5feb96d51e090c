// Joins lists that are generated from a test's own words, and returns where each phrase was cut.
// The test knows what its words are, so it needn't ask the package anything about them.

import conjoin { Options, all_of, join, one_of }
import random { Rng }
import ./choices { pick }

// A phrase, in the pieces that its list has.
pub data Parts { beginning: Text, own: Text, ending: Text }

fn random_words(edit rng: Rng, choices: [Text], count: Size) -> List<Text> {
  var words = List<Text>()
  for _ in 0..count { words.push(pick(edit rng, choices)) }
  words
}

// Neighbors mostly begin and end alike, so that groups and runs both have words to share.
pub fn random_parts(seed: u32, choices: [Text]) -> List<Parts> {
  var rng = random.new(seed), found = List<Parts>()
  for _ in 0..50 {
    var phrases = List<Text>(), beginning = List<Text>(), ending = List<Text>()
    for index in 0..2 + rng.below(5) {
      if index == 0 or rng.below(5) == 0 {
        beginning = random_words(edit rng, choices, rng.below(4))
        ending = random_words(edit rng, choices, rng.below(4))
      }

      middle = random_words(edit rng, choices, 1 + rng.below(2))
      phrases.push((beginning + middle + ending).join(" "))
    }

    item = if rng.below(2) == 0 { all_of(phrases) } else { one_of(phrases) }
    list = join(item, Options { gathers_runs: rng.below(2) == 0 })
    found.append(list.phrases.map(placement => Parts {
      beginning: placement.beginning.map(shared => Text(list.text_at(shared.span))) else "",
      own: list.text_at(placement.span),
      ending: placement.ending.map(shared => Text(list.text_at(shared.span))) else "",
    }))
  }

  found
}
