// Finds runs, which are neighboring phrases that share words when their whole group can't.

import unicode
import ./cuts { Cuts, can_be_cut }
import ./factoring { find_cuts }
import ./item { Conjunction, Item, is_sole, phrases_of, sole_phrase }
import ./language { Language }
import ./options { Options }
import ./vocabulary { Vocabulary }

pub data Run { phrases: List<Text>, cuts: Cuts }

// Returns the run that starts at the first of these items, if one does.
pub fn find_at_start(items: [Item], conjunction: Conjunction, options: Options) -> Run? {
  claim if result is some(run) {
    options.gathers_runs
      and run.phrases.size <= items.size
      and run.is_made_of(items[..run.phrases.size], options)
  }

  if not options.gathers_runs or items.size < 2 { return none }
  language = options.language
  var phrases: List<Text> = [
    try simple_phrase(items[0], language),
    try simple_phrase(items[1], language),
  ]
  cuts = find_cuts(phrases, conjunction, options)
  if not shares_main_word(phrases[0], cuts, language.vocabulary) { return none }

  while phrases.size < items.size {
    next = simple_phrase(items[phrases.size], language) else break

    // Judging the whole run at each step would take time that grew with the square of its length.
    ends = phrases[..2] + phrases[2..].last_items(1) + [next]
    if find_cuts(ends, conjunction, options) != cuts { break }
    phrases.push(next)
  }

  Run { phrases, cuts }
}

// Returns an item's phrase, unless it's a nested group or has separators of its own.
fn simple_phrase(item: Item, language: Language) -> Text? {
  phrase = try sole_phrase(item)
  if language.is_compound(phrase) { none } else { phrase }
}

pub fn shares_main_word(phrase: Str, cuts: Cuts, vocabulary: Vocabulary) -> Bool {
  claim if result { cuts.beginning + cuts.ending > 0 }

  has_main_word(cuts.beginning_of(phrase), vocabulary)
    or has_main_word(cuts.ending_of(phrase), vocabulary)
}

fn has_main_word(text: Str, vocabulary: Vocabulary) -> Bool {
  if text.is_empty() { return false }
  unicode.words(text).any(word => word.split('-').any(part => vocabulary.is_main_word(part)))
}

pub spec fn Run.is_made_of(self, items: [Item], options: Options) -> Bool {
  @phrases.size == items.size >= 2
    and @cuts.beginning + @cuts.ending > 0
    and every index, phrase in @phrases {
      is_sole(items[index])
        and phrases_of(items[index]) == [phrase]
        and can_be_cut(phrase, @cuts, @phrases[0], options)
        and not options.language.contains_comma(phrase)
    }
}
