// What the grammar comes to for a list with no nesting. These two rules read only the result's text
// and spans, and are proved from the grammar alone, so they also check that it says enough.

import ./fragment { Fragment, Placement }
import ./grammar { Frame, Outline, Slots }
import ./item { Conjunction, Item, is_plain_list, phrases_of }
import ./language { Language }

// If any phrase has a comma, there has to be a semicolon between every two.
pub spec fn sets_off_commas(list: Fragment, phrases: [Text], language: Language) -> Bool {
  has_comma = any phrase in phrases {
    phrase.bytes.has(',') or phrase.bytes.contains(language.comma)
  }

  not has_comma or has_semicolons(list, language)
}

pub spec fn all_share_alike(phrases: [Placement]) -> Bool {
  every phrase in phrases { phrase.shares_words_with(phrases[0]) }
}

spec fn has_semicolons(list: Fragment, language: Language) -> Bool {
  every index in 1..list.phrases.size { has_semicolon_before(list, index, language) }
}

spec fn has_semicolon_before(list: Fragment, index: Int, language: Language) -> Bool {
  if not 0 < index < list.phrases.size { return false }
  any at in list.phrases[index - 1].span.end
      ..=list.phrases[index].span.start - language.semicolon.size {
    appears_at(list.text, language.semicolon, at)
  }
}

pub proof fn follows_from_grammar(list: Fragment, item: Item, language: Language) {
  require grammar.is_written(list, item, language)
  claim if is_plain_list(item) {
    sets_off_commas(list, phrases_of(item), language) and all_share_alike(list.phrases)
  }

  if is_plain_list(item) and item is :group(conjunction, items) {
    prove every outline: Outline {
      if outline.fragment == list and grammar.is_outline_of(outline, item, language) {
        sets_off_commas(list, phrases_of(item), language) and all_share_alike(list.phrases)
      }
    } by {
      parts = outline.parts.map(part => part.fragment)
      prove every index, inner in items {
        grammar.is_outline_of(outline.parts[index], inner, language)
      }

      prove every phrase in phrases_of(item) {
        if language.contains_comma(phrase) { grammar.has_any_comma(parts, language) }
      }

      holds_of_group(list, parts, conjunction, language)
    }
  }
}

proof fn holds_of_group(
  list: Fragment,
  items: [Fragment],
  conjunction: Conjunction,
  language: Language,
) {
  require grammar.is_group(list, items, conjunction, language)
  require every item in items { grammar.is_lone_phrase(item) }
  claim all_share_alike(list.phrases)
  claim if grammar.has_any_comma(items, language) { has_semicolons(list, language) }

  prove every frame: Frame {
    if grammar.is_framed(list, frame, items, conjunction)
        and grammar.is_series(frame.series, items, frame.pattern, language) {
      all_share_alike(list.phrases)
        and (has_semicolons(list, language) or not grammar.has_any_comma(items, language))
    }
  } by {
    prove every slots: Slots {
      if grammar.are_in_slots(frame.series, items, slots.spans, language)
          and grammar.are_separated(
            frame.series.text, items, slots.spans, frame.pattern, language,
          ) {
        is_plain_series(frame.series, items, language)
      }
    } by {
      holds_of_series(frame, items, slots, language)
    }

    prove is_plain_series(frame.series, items, language)
    offset = frame.pattern.opener.size + frame.beginning.size
    prove every at in 0..=frame.series.text.size {
      if appears_at(frame.series.text, language.semicolon, at) {
        appears_at(list.text, language.semicolon, at + offset)
      }
    }
  }
}

spec fn is_plain_series(series: Fragment, items: [Fragment], language: Language) -> Bool {
  every phrase in series.phrases { phrase.beginning is none and phrase.ending is none }
    and (has_semicolons(series, language) or not grammar.has_any_comma(items, language))
}

proof fn holds_of_series(frame: Frame, items: [Fragment], slots: Slots, language: Language) {
  require grammar.are_in_slots(frame.series, items, slots.spans, language)
  require grammar.are_separated(frame.series.text, items, slots.spans, frame.pattern, language)
  require every item in items { grammar.is_lone_phrase(item) }
  claim is_plain_series(frame.series, items, language)

  series = frame.series
  prove every count in 0..=items.size { grammar.phrase_count(items[..count]) == count }
  prove series.phrases.size == items.size
  prove every index, phrase in series.phrases {
    slots.spans[index].start <= phrase.span.start
      and phrase.span.end <= slots.spans[index].end
      and phrase.beginning is none
      and phrase.ending is none
  } by {
    prove items[index].phrases[0].span.start == 0
  }

  if grammar.has_any_comma(items, language) {
    prove every index in 1..items.size { has_semicolon_before(series, index, language) } by {
      prove appears_at(series.text, language.semicolon, slots.spans[index - 1].end)
    }
  }
}
