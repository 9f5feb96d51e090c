// Writes a tree of items, from the inside out, since a group's punctuation depends on its members'.

import ./factoring
import ./fragment { Fragment, Reading, SharedWords, unshared }
import ./item { Conjunction, Item, phrases_of, sole_phrase }
import ./language { Language }
import ./names { touches_name }
import ./options { Options }
import ./plurals
import ./punctuation { Member, readings_of }

// A group's members, and the words that go once around them all.
type Body {
  beginning: SharedWords = SharedWords {},
  members: List<Member>,
  ending: SharedWords = SharedWords {},
}

fn Body.is_factored(self) -> Bool { not @beginning.is_empty() or not @ending.is_empty() }

pub fn write(item: Item, is_nested: Bool, options: Options) -> Member {
  claim is_faithful(result.fragment, phrases_of(item), options)

  match item {
    :phrase(text) => Member { fragment: fragment.of_phrase(text) }
    :group(_, []) => Member { fragment: fragment.of_group("", fragment.empty()) }

    // A group of one reads just as its item does.
    :group(_, [only]) => {
      member = write(only, is_nested, options)
      Member { fragment: fragment.of_group("", member.fragment), has_opener: member.has_opener }
    }
    :group(conjunction, items) => {
      // Words aren't shared across a nested group, whose edges they would blur, as in "the either
      // red or blue, and green team".
      phrases = items.filter_map(sole_phrase)
      body = if phrases.size == items.size {
        factor(items, phrases, conjunction, options)
      } else {
        Body { members: write_each(items, options) }
      }

      write_group(body, conjunction, is_nested, options.language)
    }
  }
}

fn write_each(items: [Item], options: Options) -> List<Member> {
  claim all_match(readings_of(result), items.flat_map(phrases_of), options)

  var members = List<Member>()
  for index, item in items {
    invariant all_match(readings_of(members), items[..index].flat_map(phrases_of), options)

    members.push(write(item, is_nested: true, options: options))
  }

  members
}

fn factor(items: [Item], phrases: [Text], conjunction: Conjunction, options: Options) -> Body {
  require items.size == phrases.size > 0
  claim all_match(result.readings(), phrases, options)

  cuts = factoring.find_cuts(phrases, options)

  // "The red or blue team" is still one team.
  (first_plural, last_plural) = match conjunction {
    :all_of => (
      plurals.find_in_beginning(phrases, cuts, options),
      plurals.find_in_ending(phrases, cuts, options),
    )
    :one_of => (none, none)
  }

  Body {
    beginning: plurals.apply(cuts.beginning_of(phrases[0]), first_plural),
    members: List.filled_by(items.size, index => Member {
      fragment: write_own_part(items[index], cuts.own_part_of(phrases[index])),
    }),
    ending: plurals.apply(cuts.ending_of(phrases[0]), last_plural),
  }
}

// Writes what's left of an item's sole phrase, with a span for each group of one around it.
fn write_own_part(item: Item, own_part: Str) -> Fragment {
  claim result.readings() == [unshared(own_part)]

  :group(_, [only]) = item else return fragment.of_phrase(own_part)
  fragment.of_group("", write_own_part(only, own_part))
}

fn write_group(
  body: Body,
  conjunction: Conjunction,
  is_nested: Bool,
  language: Language,
) -> Member {
  claim result.fragment.readings() == body.readings()

  patterns = match conjunction {
    :all_of => language.and_patterns
    :one_of => language.or_patterns
  }

  style = punctuation.choose(body.members, patterns, is_nested, language)
  list = punctuation.join(body.members, style, language)
  whole = if body.is_factored() {
    fragment.with_shared(body.beginning, list, body.ending)
  } else {
    list
  }

  opener = style.pattern.opener
  Member { fragment: fragment.of_group(opener, whole), has_opener: not opener.is_blank() }
}

// Whether a fragment's spans spell out these phrases in order, with something left of each item, no
// name split, no item parted from its comma, and nothing changed in the text but a plural.
pub spec fn is_faithful(list: Fragment, phrases: [Text], options: Options) -> Bool {
  all_match(list.readings(), phrases, options)
}

spec fn all_match(readings: [Reading], phrases: [Text], options: Options) -> Bool {
  readings.size == phrases.size
    and every index, phrase in phrases { matches(readings[index], phrase, options) }
}

spec fn matches(reading: Reading, phrase: [u8], options: Options) -> Bool {
  start = reading.beginning.original.size
  end = start + reading.own_part.size
  fragment.whole(reading) == phrase
    and (start < end or phrase.size == 0)
    and not touches_name(phrase, start, start, options.protected_names)
    and not touches_name(phrase, end, end, options.protected_names)
    and (options.language.contains_comma(reading.own_part)
      or not options.language.contains_comma(phrase))
    and plurals.can_be_written_as(reading.beginning.written, phrase, 0, start, options)
    and plurals.can_be_written_as(reading.ending.written, phrase, end, phrase.size, options)
}

spec fn Body.readings(self) -> [Reading] {
  if not @is_factored() { return readings_of(@members) }
  readings_of(@members).map(reading => Reading {
    beginning: @beginning.wording(),
    own_part: reading.own_part,
    ending: @ending.wording(),
  })
}
