// Writes a tree of items, from the inside out, since a group's punctuation depends on its members'.

import ./factoring
import ./fragment { Fragment, SharedWords }
import ./item { Conjunction, Item, sole_phrase }
import ./language { Language }
import ./options { Options }
import ./plurals
import ./punctuation { Member }

// A group's members, and the words that go once around them all.
type Body {
  beginning: SharedWords = SharedWords {},
  members: List<Member>,
  ending: SharedWords = SharedWords {},
}

pub fn write(item: Item, is_nested: Bool, options: Options) -> Member {
  match item {
    :phrase(text) => Member { fragment: fragment.of_phrase(text) }

    // A group of one reads just as its item does.
    :group(_, [only]) => {
      member = write(only, is_nested, options)
      Member { fragment: fragment.of_group("", member.fragment), has_opener: member.has_opener }
    }
    :group(conjunction, items) => {
      // Words aren't shared across a nested group, whose edges they would blur, as in "the either
      // red or blue, and green team".
      phrases = items.filter_map(sole_phrase)
      body = if phrases.size == items.size and not items.is_empty() {
        factor(items, phrases, conjunction, options)
      } else {
        Body { members: items.map(inner => write(inner, is_nested: true, options: options)) }
      }

      write_group(body, conjunction, is_nested, options.language)
    }
  }
}

fn factor(items: [Item], phrases: [Text], conjunction: Conjunction, options: Options) -> Body {
  cuts = factoring.find_cuts(phrases, options)

  // "The red or blue team" is still one team.
  (first_plural, last_plural) = match conjunction {
    :all_of => (
      plurals.find_in_beginning(phrases, cuts, options),
      plurals.find_in_ending(phrases, cuts, options),
    )
    :one_of => (none, none)
  }

  Body {
    beginning: plurals.apply(cuts.beginning_of(phrases[0]), first_plural),
    members: List.filled_by(items.size, index => Member {
      fragment: write_own_part(items[index], cuts.own_part_of(phrases[index])),
    }),
    ending: plurals.apply(cuts.ending_of(phrases[0]), last_plural),
  }
}

// Writes what's left of an item's sole phrase, with a span for each group of one around it.
fn write_own_part(item: Item, own_part: Str) -> Fragment {
  :group(_, [only]) = item else return fragment.of_phrase(own_part)
  fragment.of_group("", write_own_part(only, own_part))
}

fn write_group(
  body: Body,
  conjunction: Conjunction,
  is_nested: Bool,
  language: Language,
) -> Member {
  patterns = match conjunction {
    :all_of => language.and_patterns
    :one_of => language.or_patterns
  }

  style = punctuation.choose(body.members, patterns, is_nested, language)
  list = punctuation.join(body.members, style, language)
  is_factored = not body.beginning.is_empty() or not body.ending.is_empty()
  whole = if is_factored { fragment.with_shared(body.beginning, list, body.ending) } else { list }
  opener = style.pattern.opener
  Member { fragment: fragment.of_group(opener, whole), has_opener: not opener.is_blank() }
}
