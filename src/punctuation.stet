// Chooses what goes between a list's items. It has to be stronger than anything inside them.

import ./fragment { Fragment }
import ./language { Language, Pattern }

type Strength =
  | plain       // tea, milk and soda
  | commas      // tea, gin and tonic, and soda
  | semicolons  // tea; milk, warmed; and soda

// Joins items that have already been written.
pub fn join(items: [Fragment], pattern: Pattern, language: Language) -> Fragment {
  strength = strength_for(items, language)
  var list = fragment.empty()
  for index, item in items {
    if index > 0 {
      fragment.add_text(edit list, separator(strength, index, items.size, pattern, language))
    }

    is_bracketed = needs_brackets(item.text, language)
    if is_bracketed { fragment.add_text(edit list, language.open_bracket) }
    fragment.append(edit list, item)
    if is_bracketed { fragment.add_text(edit list, language.close_bracket) }
  }

  list
}

fn strength_for(items: [Fragment], language: Language) -> Strength {
  claim if items.any(item => item.text.has(',')) { result == :semicolons }

  if items.any(item => language.has_comma(item.text)) { return :semicolons }
  if items.any(item => language.has_conjunction(item.text)) { :commas } else { :plain }
}

// No separator is stronger than a semicolon, so an item that has one is set off in another way.
fn needs_brackets(item: Str, language: Language) -> Bool { language.has_semicolon(item) }

// Returns what goes before the item at index, in a list of count items.
fn separator(
  strength: Strength,
  index: Int,
  count: Size,
  pattern: Pattern,
  language: Language,
) -> Text {
  claim if strength == :semicolons { result.starts_with(language.semicolon) }

  mark = if strength == :semicolons { language.semicolon } else { language.comma }
  if index < count - 1 { return mark + language.space }
  is_marked = strength != :plain or (language.has_serial_comma and count > 2)
  if is_marked { mark + pattern.conjunction } else { pattern.conjunction }
}
