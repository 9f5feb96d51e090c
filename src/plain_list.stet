// What the grammar comes to for a list with no nesting. These two rules read only the result's text
// and spans, and are proved from the grammar alone, so they also check that it says enough.

import ./fragment { Fragment, Placement }
import ./grammar { Frame, Outline, Slots }
import ./item { Conjunction, Item, is_plain_list, phrases_of }
import ./language { Language }

// If any phrase has a comma, there has to be a semicolon between every two that aren't in one run.
pub spec fn sets_off_commas(list: Fragment, phrases: [Text], language: Language) -> Bool {
  has_comma = any phrase in phrases {
    phrase.bytes.has(',') or phrase.bytes.contains(language.comma)
  }

  not has_comma or has_semicolons(list, language)
}

pub spec fn all_share_alike(phrases: [Placement]) -> Bool {
  every phrase in phrases { phrase.shares_words_with(phrases[0]) }
}

spec fn has_semicolons(list: Fragment, language: Language) -> Bool {
  every index in 1..list.phrases.size { is_set_off(list, index, language) }
}

spec fn is_set_off(list: Fragment, index: Int, language: Language) -> Bool {
  has_semicolon_before(list, index, language) or continues_run(list, index)
}

spec fn has_semicolon_before(list: Fragment, index: Int, language: Language) -> Bool {
  if not 0 < index < list.phrases.size { return false }
  any at in list.phrases[index - 1].span.end
      ..=list.phrases[index].span.start - language.semicolon.size {
    appears_at(list.text, language.semicolon, at)
  }
}

// Whether one run's span covers both the phrase at this index and the one before it.
spec fn continues_run(list: Fragment, index: Int) -> Bool {
  if not 0 < index < list.phrases.size { return false }
  any run in list.runs {
    run.start <= list.phrases[index - 1].span.start and list.phrases[index].span.end <= run.end
  }
}

pub proof fn follows_from_grammar(list: Fragment, item: Item, language: Language) {
  require grammar.is_written(list, item, language)
  claim if is_plain_list(item) {
    sets_off_commas(list, phrases_of(item), language)
      and (list.runs.size > 0 or all_share_alike(list.phrases))
  }

  if is_plain_list(item) and item is :group(conjunction, items) {
    prove every outline: Outline {
      if outline.fragment == list and grammar.is_outline_of(outline, item, language) {
        sets_off_commas(list, phrases_of(item), language)
          and (list.runs.size > 0 or all_share_alike(list.phrases))
      }
    } by {
      parts = grammar.fragments_of(outline.parts)
      written = grammar.items_of(outline.parts)
      prove every index, inner in items { grammar.is_outline_of(written[index], inner, language) }
      prove every inner in written { grammar.is_lone_phrase(inner.fragment) }
      prove every part in outline.parts { is_phrase_or_run(part.fragment) } by {
        if part.is_run {
          run_is_covered(part.fragment, grammar.fragments_of(part.parts), conjunction, language)
        }
      }

      prove every part in outline.parts {
        if part.is_run {
          every inner in part.parts { not language.contains_comma(inner.fragment.text) }
        }
      } by {
        prove not grammar.has_any_comma(grammar.fragments_of(part.parts), language)
        prove every index, inner in part.parts {
          grammar.fragments_of(part.parts)[index] == inner.fragment
        }
      }

      prove every index, part in outline.parts {
        if language.contains_comma(part.fragment.text) { grammar.has_any_comma(parts, language) }
      } by {
        prove parts[index] == part.fragment
      }

      prove every inner in written {
        if language.contains_comma(inner.fragment.text) { grammar.has_any_comma(parts, language) }
      }

      prove every phrase in phrases_of(item) {
        if language.contains_comma(phrase) { grammar.has_any_comma(parts, language) }
      }

      holds_of_group(list, parts, conjunction, language)
    }
  }
}

spec fn is_phrase_or_run(item: Fragment) -> Bool {
  grammar.is_lone_phrase(item)
    or (item.phrases.size > 0
      and item.runs is [run]
      and run.start == 0
      and run.end == item.text.size)
}

proof fn run_is_covered(
  run: Fragment,
  items: [Fragment],
  conjunction: Conjunction,
  language: Language,
) {
  require grammar.is_run(run, items, conjunction, language)
  claim is_phrase_or_run(run)
}

proof fn holds_of_group(
  list: Fragment,
  items: [Fragment],
  conjunction: Conjunction,
  language: Language,
) {
  require grammar.is_group(list, items, conjunction, language)
  require every item in items { is_phrase_or_run(item) }
  claim list.runs.size > 0 or all_share_alike(list.phrases)
  claim if grammar.has_any_comma(items, language) { has_semicolons(list, language) }

  prove every frame: Frame {
    if grammar.is_framed(list, frame, items, conjunction)
        and grammar.is_series(frame.series, items, frame.pattern, language) {
      (list.runs.size > 0 or all_share_alike(list.phrases))
        and (has_semicolons(list, language) or not grammar.has_any_comma(items, language))
    }
  } by {
    prove every slots: Slots {
      if grammar.are_in_slots(frame.series, items, slots.spans, language)
          and grammar.are_separated(
            frame.series.text, items, slots.spans, frame.pattern, language,
          ) {
        is_plain_series(frame.series, items, language)
      }
    } by {
      holds_of_series(frame, items, slots, language)
    }

    prove is_plain_series(frame.series, items, language)
    offset = frame.pattern.opener.size + frame.beginning.size
    prove every at in 0..=frame.series.text.size {
      if appears_at(frame.series.text, language.semicolon, at) {
        appears_at(list.text, language.semicolon, at + offset)
      }
    }
  }
}

spec fn is_plain_series(series: Fragment, items: [Fragment], language: Language) -> Bool {
  (series.runs.size > 0 or every phrase in series.phrases { not phrase.shares_something() })
    and (has_semicolons(series, language) or not grammar.has_any_comma(items, language))
}

proof fn holds_of_series(frame: Frame, items: [Fragment], slots: Slots, language: Language) {
  require grammar.are_in_slots(frame.series, items, slots.spans, language)
  require grammar.are_separated(frame.series.text, items, slots.spans, frame.pattern, language)
  require every item in items { is_phrase_or_run(item) }
  claim is_plain_series(frame.series, items, language)

  series = frame.series
  if series.runs.size == 0 {
    prove every item in items { grammar.is_lone_phrase(item) }
    prove every count in 0..=items.size { grammar.phrase_count(items[..count]) == count }
    prove every index, phrase in series.phrases {
      phrase.beginning is none and phrase.ending is none
    } by {
      prove items[index].phrases[0].span.start == 0
    }
  }

  if grammar.has_any_comma(items, language) {
    first_items_are_set_off(frame, items, slots, items.size, language)
  }
}

// Each item's first phrase follows a semicolon, and any others are inside its run.
proof fn first_items_are_set_off(
  frame: Frame,
  items: [Fragment],
  slots: Slots,
  count: Int,
  language: Language,
) {
  require grammar.are_in_slots(frame.series, items, slots.spans, language)
  require grammar.are_separated(frame.series.text, items, slots.spans, frame.pattern, language)
  require every item in items { is_phrase_or_run(item) }
  require grammar.has_any_comma(items, language) and 0 <= count <= items.size
  decreases count
  claim every index in 1..grammar.phrase_count(items[..count]) {
    is_set_off(frame.series, index, language)
  }

  if count > 0 {
    last = count - 1
    first_items_are_set_off(frame, items, slots, last, language)
    series = frame.series
    item = items[last]
    first = grammar.phrase_count(items[..last])
    if last > 0 {
      before = items[last - 1]
      prove before.phrases[before.phrases.size - 1].span.end <= before.text.size
      prove item.phrases[0].span.end <= item.text.size
      prove series.phrases[first - 1].span.end <= slots.spans[last - 1].end
      prove slots.spans[last].start <= series.phrases[first].span.start
      prove appears_at(series.text, language.semicolon, slots.spans[last - 1].end)
    }

    prove every index in first + 1..first + item.phrases.size { continues_run(series, index) } by {
      prove item.runs[0].start <= item.phrases[index - first - 1].span.start
      prove item.phrases[index - first].span.end <= item.runs[0].end
    }
  }
}
