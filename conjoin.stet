// Joins phrases into a natural list, and says where each one went.

pub module

import ./src/capitals { differs_only_by_capital }
import ./src/english as built_in
import ./src/fragment
import ./src/grammar
import ./src/item as tree
import ./src/language
import ./src/layout
import ./src/options as settings
import ./src/plain_list
import ./src/vocabulary

pub type Item = tree.Item
pub type Conjunction = tree.Conjunction
pub type Problem = tree.Problem

pub type Options = settings.Options
pub type Language = language.Language
pub type Patterns = language.Patterns
pub type Pattern = language.Pattern
pub type Joint = language.Joint
pub type Vocabulary = vocabulary.Vocabulary

pub type Fragment = fragment.Fragment
pub type Placement = fragment.Placement
pub type Shared = fragment.Shared
pub type Capital = fragment.Capital
pub type Span = fragment.Span

// The default language. It has no serial comma.
pub const english: Language = built_in.english

pub fn phrase(text: Str) -> Item { :phrase(text) }

// Groups phrases under "and".
pub fn all_of(phrases: [Text]) -> Item {
  claim result is :group(:all_of, _) and tree.is_plain_list(result)
  claim tree.phrases_of(result) == phrases

  all_of_items(phrases.map(text => phrase(text)))
}

// Groups phrases under "or".
pub fn one_of(phrases: [Text]) -> Item {
  claim result is :group(:one_of, _) and tree.is_plain_list(result)
  claim tree.phrases_of(result) == phrases

  one_of_items(phrases.map(text => phrase(text)))
}

// Groups items under "and". Each may be a phrase or another group.
pub fn all_of_items(take items: List<Item>) -> Item { :group(:all_of, items) }

// Groups items under "or". Each may be a phrase or another group.
pub fn one_of_items(take items: List<Item>) -> Item { :group(:one_of, items) }

// Writes an item as a sentence fragment. An empty list gives empty text.
pub fn join(item: Item, options: Options = Options {}) -> Fragment fails Problem {
  // Refusals. `find_problem`, in src/item.stet, decides these.

  claim succeeds == tree.is_complete(item, is_nested: false)
  claim if fails :blank_phrase { tree.has_blank_phrase(item) }
  claim if fails :empty_group { tree.has_empty_group(item, is_nested: false) }

  // If an item has both problems, no option has a say in which is named.
  claim (fails :blank_phrase) == (tree.find_problem(item, is_nested: false) is some(:blank_phrase))

  // Words. src/factoring.stet cuts off only what every phrase has, src/plurals.stet changes only a
  // noun, and `Fragment.restore` undoes both.

  claim if succeeds {
    if result.restore() returns phrases { phrases == tree.phrases_of(item) }
  }

  // The text has each phrase's words unchanged, apart from a capital and the caller's plurals.
  claim if succeeds {
    any plain: Fragment {
      differs_only_by_capital(result, plain)
        and layout.is_faithful(plain, tree.phrases_of(item), options)
    }
  }

  // Protected names. Each cut, plural and capital asks src/names.stet first.

  // Whoever is named in a phrase can find their name, whole, in the text.
  claim if succeeds {
    every name in options.protected_names {
      every given in tree.phrases_of(item) {
        if given.bytes.contains(name) { result.text.bytes.contains(name) }
      }
    }
  }

  // The capital. src/capitals.stet adds it to the finished list.

  // A capital has to be asked for, and stands for a single letter.
  claim if succeeds and not options.starts_sentence { result.capital is none }
  claim if succeeds { capitals.changes_one_letter(result) }

  // Layout and punctuation. src/layout.stet and src/punctuation.stet write what src/grammar.stet
  // allows, and src/plain_list.stet proves what follows for a list with no nesting.

  // At every depth, a group's shared words stand beside its items, and all of them share those.
  // If any item has a comma, there's a semicolon between every two. A run counts as one item.
  claim if succeeds {
    any plain: Fragment {
      differs_only_by_capital(result, plain) and grammar.is_written(plain, item, options.language)
    }
  }

  // So in a plain list, no comma of an item's can be taken for the end of that item.
  claim if succeeds and tree.is_plain_list(item) {
    any plain: Fragment {
      differs_only_by_capital(result, plain)
        and plain_list.sets_off_commas(plain, tree.phrases_of(item), options.language)
    }
  }

  // Nor does any item go without the words that another shares, unless those are a run's.
  claim if succeeds and tree.is_plain_list(item) and result.runs.is_empty() {
    plain_list.all_share_alike(result.phrases)
  }

  // Spans and runs. `Fragment` claims `are_in_order` and `are_runs` of itself, so its builders are
  // what enforce them, and the prover notes that any `join` would meet them. They're repeated here
  // as promises to callers, which must still be proved if the type's claims are ever weakened.

  // Items are in the text in the order that they were given, between their shared words.
  claim if succeeds { fragment.are_in_order(result.phrases, result.text.size) }

  // A caller who marks up one item's span never catches any shared words in it.
  claim if succeeds {
    every placement in result.phrases {
      every other in result.phrases {
        every shared in [other.beginning, other.ending] {
          if shared is some(words) {
            words.span.end <= placement.span.start or placement.span.end <= words.span.start
          }
        }
      }
    }
  }

  // Each run is two or more neighbors that share the same words, and its span covers no others.
  claim if succeeds {
    fragment.are_runs(result.runs, result.phrases, result.text.size)
  }

  // src/runs.stet only looks for runs when it's asked to.
  claim if succeeds and not options.gathers_runs { result.runs.is_empty() }

  if tree.find_problem(item, is_nested: false) is some(problem) { fail problem }
  list = layout.write(item, is_nested: false, options: options).fragment
  proof layout.names_reach_the_text(list, tree.phrases_of(item), options)
  proof plain_list.follows_from_grammar(list, item, options.language)
  finished = if options.starts_sentence { capitals.apply(list, options) } else { list }
  proof capitals.capital_is_undone(finished, list)
  finished
}
