// Says how a tree of items may be laid out in a text, for the claims on `join`. Nothing here runs,
// and it calls none of the code that it judges.

import ./fragment { Fragment, Placement, Shared, Span }
import ./item { Conjunction, Item }
import ./language { Language, Pattern }

// Whether a fragment is a way to write an item. Which words a phrase keeps is left to
// `layout.is_faithful`.
pub spec fn is_written(list: Fragment, item: Item, language: Language) -> Bool {
  any outline: Outline {
    outline.fragment == list and is_outline_of(outline, item, language)
  }
}

// An item or a run as it's written by itself, and the same for each one inside it.
pub spec data Outline { fragment: Fragment, parts: List<Outline>, is_run: Bool }

// The outlines of the items that a group was given, whether or not they're in runs.
pub spec fn items_of(parts: [Outline]) -> [Outline] {
  parts.flat_map(part => if part.is_run { part.parts } else { [part] })
}

pub spec fn fragments_of(parts: [Outline]) -> [Fragment] { parts.map(part => part.fragment) }

pub spec fn is_outline_of(outline: Outline, item: Item, language: Language) -> Bool {
  match item {
    :phrase(phrase) =>
      is_lone_phrase(outline.fragment) and keeps_comma(outline.fragment.text, phrase, language)
    :group(conjunction, items) => items_of(outline.parts).size == items.size
      and every index, inner in items {
        is_outline_of(items_of(outline.parts)[index], inner, language)
      }
      and every part in outline.parts {
        if part.is_run {
          is_run(part.fragment, fragments_of(part.parts), conjunction, language)
        }
      }
      and is_group(outline.fragment, fragments_of(outline.parts), conjunction, language)
  }
}

pub spec fn is_lone_phrase(list: Fragment) -> Bool {
  list.groups.size == 0
    and list.runs.size == 0
    and list.phrases is [only]
    and covers(only.span, 0, list.text.size)
    and only.beginning is none
    and only.ending is none
}

// A phrase that lost its comma to the shared words would no longer call for semicolons.
pub spec fn keeps_comma(own_part: [u8], phrase: [u8], language: Language) -> Bool {
  language.contains_comma(own_part) or not language.contains_comma(phrase)
}

// A group's span comes first, and is the whole of its text.
pub spec fn is_group(
  list: Fragment,
  items: [Fragment],
  conjunction: Conjunction,
  language: Language,
) -> Bool {
  opaque
  if list.groups.size == 0 or not covers(list.groups[0], 0, list.text.size) { return false }
  match items {
    [] => list.text.size == 0
      and list.phrases.size == 0
      and list.groups.size == 1
      and list.runs.size == 0
    [only] => list.text == only.text
      and list.phrases == only.phrases
      and list.groups[1..] == only.groups
      and list.runs == only.runs
    else => any frame: Frame {
      is_pattern_for(frame.pattern, conjunction, language)
        and is_series(frame.series, items, frame.pattern, language)
        and is_framed(list, frame, items, conjunction)
    }
  }
}

// A run is a group of phrases that share words and have no comma. Its own span is in `runs`.
pub spec fn is_run(
  list: Fragment,
  items: [Fragment],
  conjunction: Conjunction,
  language: Language,
) -> Bool {
  opaque
  items.size >= 2
    and every item in items { item.phrases.size == 1 }
    and not has_any_comma(items, language)
    and every phrase in list.phrases { phrase.shares_something() }
    and any group: Fragment {
      is_group(group, items, conjunction, language)
        and list.text == group.text
        and list.phrases == group.phrases
        and list.runs.size == 1
        and list.runs + list.groups == group.groups
    }
}

// The pieces of "either the red or blue team" are its pattern's opener, "the ", the series "red or
// blue", and " team".
pub spec data Frame { pattern: Pattern, beginning: Text, series: Fragment, ending: Text }

pub spec fn is_pattern_for(pattern: Pattern, conjunction: Conjunction, language: Language) -> Bool {
  patterns = if conjunction == :all_of { language.and_patterns } else { language.or_patterns }
  patterns.plain == pattern or patterns.nested_pair == pattern or patterns.nested_series == pattern
}

// Shared words stand right beside their series, and belong to every one of its items.
pub spec fn is_framed(
  list: Fragment,
  frame: Frame,
  items: [Fragment],
  conjunction: Conjunction,
) -> Bool {
  series = frame.series
  opener = frame.pattern.opener
  start = opener.size + frame.beginning.size
  end = start + series.text.size
  is_factored = frame.beginning.size + frame.ending.size > 0
  list.text == opener + frame.beginning + series.text + frame.ending
    and list.groups.size == 1 + series.groups.size
    and every index, group in series.groups { is_moved(list.groups[1 + index], group, start) }
    and list.runs.size == series.runs.size
    and every index, run in series.runs { is_moved(list.runs[index], run, start) }
    and list.phrases.size == series.phrases.size
    and every index, phrase in list.phrases {
      if is_factored {
        list.phrases.size == items.size
          and is_moved(phrase.span, series.phrases[index].span, start)
          and is_shared_at(phrase.beginning, opener.size, start, conjunction)
          and is_shared_at(phrase.ending, end, list.text.size, conjunction)
      } else {
        is_placement_moved(phrase, series.phrases[index], start)
      }
    }
}

// Nothing is made plural under "or".
spec fn is_shared_at(shared: Shared?, start: Int, end: Int, conjunction: Conjunction) -> Bool {
  words = shared else return start == end
  start < end
    and covers(words.span, start, end)
    and (conjunction == :all_of or words.singular is none)
}

// A series has its items in order, with their spans and no others, and only punctuation besides.
pub spec fn is_series(
  series: Fragment,
  items: [Fragment],
  pattern: Pattern,
  language: Language,
) -> Bool {
  opaque
  any slots: Slots {
    are_in_slots(series, items, slots.spans, language)
      and are_separated(series.text, items, slots.spans, pattern, language)
  }
}

// Where each of a series' items is, with any brackets around it.
pub spec data Slots { spans: List<Span> }

// The mark between items is a semicolon if any of them has a comma, and otherwise a comma. Only a
// comma may be left out, and only before the conjunction.
pub spec fn are_separated(
  text: [u8],
  items: [Fragment],
  slots: [Span],
  pattern: Pattern,
  language: Language,
) -> Bool {
  has_comma = has_any_comma(items, language)
  mark = if has_comma { language.semicolon } else { language.comma }
  every index in 1..slots.size {
    between = text.slice(slots[index - 1].end, slots[index].start)
    if index < items.size - 1 {
      between == mark + language.space
    } else {
      between == mark + after_mark(pattern.conjunction, language)
        or (between == pattern.conjunction and not has_comma)
    }
  }
}

// A mark takes the place of a conjunction's own comma, unless that would leave no conjunction.
spec fn after_mark(conjunction: Str, language: Language) -> Str {
  if conjunction.strip_prefix(language.comma) is some(rest) and not rest.is_blank() {
    rest
  } else {
    conjunction
  }
}

pub spec fn has_any_comma(items: [Fragment], language: Language) -> Bool {
  any item in items { language.contains_comma(item.text) }
}

pub spec fn are_in_slots(
  series: Fragment,
  items: [Fragment],
  slots: [Span],
  language: Language,
) -> Bool {
  slots.size == items.size
    and (slots.first()?.start else 0) == 0
    and (slots.last()?.end else 0) == series.text.size
    and series.phrases.size == phrase_count(items)
    and series.groups.size == group_count(items)
    and series.runs.size == run_count(items)
    and every index, item in items {
      slot = slots[index]
      is_bracketed = language.contains_semicolon(item.text)
      open = if is_bracketed { language.open_bracket.bytes } else { [] }
      close = if is_bracketed { language.close_bracket.bytes } else { [] }
      earlier = items[..index]
      series.text.bytes.slice(slot.start, slot.end) == open + item.text + close
        and has_spans_of(
          series,
          item,
          slot.start + open.size,
          phrase_count(earlier),
          group_count(earlier),
          run_count(earlier),
        )
    }
}

spec fn has_spans_of(
  series: Fragment,
  item: Fragment,
  offset: Int,
  first_phrase: Int,
  first_group: Int,
  first_run: Int,
) -> Bool {
  every index, phrase in item.phrases {
    series.phrases.get(first_phrase + index) is some(moved)
      and is_placement_moved(moved, phrase, offset)
  }
    and every index, group in item.groups {
      series.groups.get(first_group + index) is some(moved) and is_moved(moved, group, offset)
    }
    and every index, run in item.runs {
      series.runs.get(first_run + index) is some(moved) and is_moved(moved, run, offset)
    }
}

pub spec fn phrase_count(items: [Fragment]) -> Int { items.sum(item => item.phrases.size) }

spec fn group_count(items: [Fragment]) -> Int { items.sum(item => item.groups.size) }

pub spec fn run_count(items: [Fragment]) -> Int { items.sum(item => item.runs.size) }

spec fn is_placement_moved(moved: Placement, phrase: Placement, offset: Int) -> Bool {
  is_moved(moved.span, phrase.span, offset)
    and is_shared_moved(moved.beginning, phrase.beginning, offset)
    and is_shared_moved(moved.ending, phrase.ending, offset)
}

spec fn is_shared_moved(moved: Shared?, shared: Shared?, offset: Int) -> Bool {
  words = shared else return moved is none
  moved is some(found)
    and is_moved(found.span, words.span, offset)
    and found.singular == words.singular
}

spec fn is_moved(moved: Span, span: Span, offset: Int) -> Bool {
  covers(moved, span.start + offset, span.end + offset)
}

spec fn covers(span: Span, start: Int, end: Int) -> Bool { span.start == start and span.end == end }

pub proof fn group_makes_run(
  list: Fragment,
  group: Fragment,
  items: [Fragment],
  conjunction: Conjunction,
  language: Language,
) {
  require items.size >= 2 and every item in items { item.phrases.size == 1 }
  require not has_any_comma(items, language)
  require every phrase in group.phrases { phrase.shares_something() }
  require is_group(group, items, conjunction, language)
  require list.text == group.text and list.phrases == group.phrases
  require list.runs.size == 1 and list.runs + list.groups == group.groups
  claim is_run(list, items, conjunction, language)
}
