// Writes a tree of items, from the inside out, since a group's punctuation depends on its members'.

import ./cuts { Cuts, can_be_cut }
import ./factoring
import ./fragment { Fragment, Reading, SharedWords, unshared }
import ./grammar { Frame, Outline, is_outline_of }
import ./item { Conjunction, Item, is_sole, phrases_of, sole_phrase }
import ./language { Language }
import ./names { touches_name }
import ./options { Options }
import ./plurals
import ./punctuation { Member, fragments_of, readings_of }
import ./runs { Run }

// A group's members, and the words that go once around them all.
type Body {
  beginning: SharedWords = SharedWords {},
  members: List<Member>,
  ending: SharedWords = SharedWords {},
}

fn Body.is_factored(self) -> Bool { not @beginning.is_empty() or not @ending.is_empty() }

pub fn write(item: Item, is_nested: Bool, options: Options) -> Member {
  claim is_faithful(result.fragment, phrases_of(item), options)
  claim is_outline_of(result.outline(), item, options.language) and not result.is_run
  claim options.gathers_runs or result.fragment.runs.size == 0
  claim result.fragment.capital is none

  match item {
    :phrase(text) => Member { fragment: fragment.of_phrase(text) }
    :group(_, []) => Member { fragment: fragment.of_group("", fragment.empty()) }
    :group(_, [only]) => group_of_one(write(only, is_nested, options))
    :group(conjunction, items) => {
      body = write_body(items, conjunction, options)
      write_group(body, items.size, conjunction, is_nested, options.language)
    }
  }
}

// A group of one reads just as its item does.
fn group_of_one(only: Member) -> Member {
  Member {
    fragment: fragment.of_group("", only.fragment),
    has_opener: only.has_opener,
    parts: proof_only([only.outline()]),
  }
}

fn write_body(items: [Item], conjunction: Conjunction, options: Options) -> Body {
  proved require items.size > 1
  claim all_match(result.readings(), items.flat_map(phrases_of), options)
  claim are_written(result.members, items, conjunction, options)
  claim result.members.size > 1 and result.can_be_written(conjunction)

  // Words aren't shared across a nested group, whose edges they would blur, as in "the either red
  // or blue, and green team".
  phrases = items.filter_map(sole_phrase)
  if phrases.size < items.size {
    return Body { members: write_each(items, conjunction, options) }
  }

  cuts = factoring.find_cuts(phrases, conjunction, options)
  vocabulary = options.language.vocabulary
  if options.gathers_runs and not runs.shares_main_word(phrases[0], cuts, vocabulary) {
    members = write_each(items, conjunction, options)

    // Each run leaves fewer members, but one that took every item would just be the group itself.
    if 1 < members.size < items.size { return Body { members } }
  }

  factor(items, phrases, cuts, conjunction, options)
}

// Returns a member for each run, and for each item that isn't in one.
fn write_each(items: [Item], conjunction: Conjunction, options: Options) -> List<Member> {
  claim all_match(readings_of(result), items.flat_map(phrases_of), options)
  claim are_written(result, items, conjunction, options)
  claim result.size > 1 or items.size <= 1 or every item in items { is_sole(item) }

  var members = List<Member>(), done = 0
  while done < items.size {
    invariant all_match(readings_of(members), items[..done].flat_map(phrases_of), options)
    invariant are_written(members, items[..done], conjunction, options)
    invariant members.size > 1
      or done == members.size
      or (members.size == 1 and every item in items[..done] { is_sole(item) })

    if runs.find_at_start(items[done..], conjunction, options) is some(run) {
      end = done + run.phrases.size
      members.push(write_run(items[done..end], run, conjunction, options, is_first: done == 0))
      done = end
    } else {
      members.push(write(items[done], is_nested: true, options: options))
      done += 1
    }
  }

  members
}

fn write_run(
  items: [Item],
  run: Run,
  conjunction: Conjunction,
  options: Options,
  is_first: Bool,
) -> Member {
  proved require run.is_made_of(items, options)
  claim is_faithful(result.fragment, items.flat_map(phrases_of), options)
  claim result.is_run and are_outlines_of(result.parts, items, options.language)
  claim grammar.is_run(
    result.fragment,
    grammar.fragments_of(result.parts),
    conjunction,
    options.language,
  )

  body = factor(items, run.phrases, run.cuts, conjunction, options)

  // Where a reader can already see the run start, it has no need of an opener such as "both".
  is_start_clear = is_first or not body.beginning.is_empty()
  group = write_group(
    body,
    items.size,
    conjunction,
    is_nested: not is_start_clear,
    language: options.language,
  )

  // The group's phrases share something and have no comma, so the grammar allows it as a run.
  spec parts = grammar.fragments_of(group.parts)
  prove parts == fragments_of(body.members)
  prove body.is_factored()
  prove every index, part in parts { not options.language.contains_comma(part.text) } by {
    prove not options.language.contains_comma(run.phrases[index])
  }

  prove every index, phrase in group.fragment.phrases { phrase.shares_something() } by {
    prove group.fragment.readings()[index] == body.readings()[index]
  }

  spec as_group = group.fragment
  list = fragment.as_run(group.fragment)
  proof grammar.group_makes_run(list, as_group, parts, conjunction, options.language)
  Member { ..group, fragment: list, is_run: proof_only(true) }
}

fn factor(
  items: [Item],
  phrases: [Text],
  cuts: Cuts,
  conjunction: Conjunction,
  options: Options,
) -> Body {
  require items.size == phrases.size > 0
  proved require every index, item in items {
    is_sole(item) and phrases_of(item) == [phrases[index]]
  }

  proved require every phrase in phrases { can_be_cut(phrase, cuts, phrases[0], options) }
  claim all_match(result.readings(), phrases, options)
  claim are_outlines_of(outlines_of(result.members), items, options.language)
  claim every index, member in result.members {
    member.is_lone() and member.fragment.text == cuts.own_part_of(phrases[index])
  }

  claim result.can_be_written(conjunction)
  claim result.is_factored() or cuts.beginning + cuts.ending == 0

  // "The red or blue team" is still one team.
  (first_plural, last_plural) = match conjunction {
    :all_of => (
      plurals.find_in_beginning(phrases, cuts, options),
      plurals.find_in_ending(phrases, cuts, options),
    )
    :one_of => (none, none)
  }

  Body {
    beginning: plurals.apply(cuts.beginning_of(phrases[0]), first_plural),
    members: List.filled_by(
      items.size,
      index => write_own_part(items[index], cuts.own_part_of(phrases[index])),
    ),
    ending: plurals.apply(cuts.ending_of(phrases[0]), last_plural),
  }
}

// Writes what's left of an item's sole phrase, with a span for each group of one around it.
fn write_own_part(item: Item, own_part: Str) -> Member {
  proved require is_sole(item)
  claim result.fragment.readings() == [unshared(own_part)]
  claim result.is_lone() and result.fragment.text == own_part
  claim every language: Language {
    if phrases_of(item) is [phrase] and grammar.keeps_comma(own_part, phrase, language) {
      is_outline_of(result.outline(), item, language)
    }
  }

  :group(_, [only]) = item else return Member { fragment: fragment.of_phrase(own_part) }
  group_of_one(write_own_part(only, own_part))
}

fn write_group(
  body: Body,
  item_count: Size,
  conjunction: Conjunction,
  is_nested: Bool,
  language: Language,
) -> Member {
  proved require body.members.size > 1 and body.can_be_written(conjunction)
  claim result.fragment.readings() == body.readings()
  claim result.parts == outlines_of(body.members) and not result.is_run
  claim result.fragment.runs.size == grammar.run_count(fragments_of(body.members))
  claim grammar.is_group(result.fragment, fragments_of(body.members), conjunction, language)

  patterns = match conjunction {
    :all_of => language.and_patterns
    :one_of => language.or_patterns
  }

  style = punctuation.choose(body.members, item_count, patterns, is_nested, language)
  list = punctuation.join(body.members, style, language)
  spec frame = Frame {
    pattern: style.pattern,
    beginning: body.beginning.text,
    series: list,
    ending: body.ending.text,
  }

  whole = if body.is_factored() {
    fragment.with_shared(body.beginning, list, body.ending)
  } else {
    list
  }

  opener = style.pattern.opener
  group = fragment.of_group(opener, whole)
  prove grammar.is_pattern_for(frame.pattern, conjunction, language)
  prove grammar.is_framed(group, frame, fragments_of(body.members), conjunction)
  Member {
    fragment: group,
    has_opener: not opener.is_blank(),
    parts: proof_only(outlines_of(body.members)),
  }
}

// Whether a fragment's spans spell out these phrases in order, with something left of each item, no
// name split, and nothing changed in the text but a plural.
pub spec fn is_faithful(list: Fragment, phrases: [Text], options: Options) -> Bool {
  all_match(list.readings(), phrases, options)
}

spec fn all_match(readings: [Reading], phrases: [Text], options: Options) -> Bool {
  readings.size == phrases.size
    and every index, phrase in phrases { matches(readings[index], phrase, options) }
}

spec fn matches(reading: Reading, phrase: [u8], options: Options) -> Bool {
  start = reading.beginning.original.size
  end = start + reading.own_part.size
  fragment.whole(reading) == phrase
    and (start < end or phrase.size == 0)
    and not touches_name(phrase, start, start, options.protected_names)
    and not touches_name(phrase, end, end, options.protected_names)
    and plurals.can_be_written_as(reading.beginning.written, phrase, 0, start, options)
    and plurals.can_be_written_as(reading.ending.written, phrase, end, phrase.size, options)
}

spec fn Body.readings(self) -> [Reading] {
  if not @is_factored() { return readings_of(@members) }
  readings_of(@members).map(reading => Reading {
    beginning: @beginning.wording(),
    own_part: reading.own_part,
    ending: @ending.wording(),
  })
}

spec fn are_written(
  members: [Member],
  items: [Item],
  conjunction: Conjunction,
  options: Options,
) -> Bool {
  are_outlines_of(grammar.items_of(outlines_of(members)), items, options.language)
    and every member in members { options.gathers_runs or member.fragment.runs.size == 0 }
    and every member in members {
      if member.is_run {
        grammar.is_run(
          member.fragment,
          grammar.fragments_of(member.parts),
          conjunction,
          options.language,
        )
      }
    }
}

spec fn are_outlines_of(outlines: [Outline], items: [Item], language: Language) -> Bool {
  outlines.size == items.size
    and every index, item in items { is_outline_of(outlines[index], item, language) }
}

spec fn outlines_of(members: [Member]) -> [Outline] { members.map(member => member.outline()) }

spec fn Body.can_be_written(self, conjunction: Conjunction) -> Bool {
  (not @is_factored() or readings_of(@members).size == @members.size)
    and (not @is_factored() or grammar.run_count(fragments_of(@members)) == 0)
    and every words in [@beginning, @ending] {
      words.singular is none or (conjunction == :all_of and words.text.size > 0)
    }
}

// No cut or plural touches a name, so it's whole in its item's own words or its shared ones.
pub proof fn names_reach_the_text(list: Fragment, phrases: [Text], options: Options) {
  require is_faithful(list, phrases, options)
  claim every name in options.protected_names {
    every phrase in phrases {
      if phrase.bytes.contains(name) { list.text.bytes.contains(name) and list.shows(name) }
    }
  }

  prove every name in options.protected_names {
    every index, phrase in phrases {
      if phrase.bytes.contains(name) { list.text.bytes.contains(name) and list.shows(name) }
    }
  } by {
    if phrase.bytes.find_bytes(name) is some(at) { fragment.reading_is_in_text(list, index, name) }
  }
}
