// Chooses what goes between a list's items. It has to be stronger than anything inside them.

import ./fragment { Fragment, Reading, Span }
import ./grammar { Outline, Slots }
import ./language { Language, Pattern, Patterns }

pub type Strength =
  | plain       // tea, milk and soda
  | commas      // tea, gin and tonic, and soda
  | semicolons  // tea; milk, warmed; and soda

// An item or a run that has been written, and whether it begins with an opener such as "either".
pub data Member {
  fragment: Fragment,
  has_opener: Bool = false,
  parts: ProofOnly<List<Outline>> = proof_only([]),
  is_run: ProofOnly<Bool> = proof_only(false),
}

// How one group is joined.
pub data Style { strength: Strength, pattern: Pattern }

// A run is one member, but the pattern goes by how many items the group was given.
pub fn choose(
  members: [Member],
  item_count: Size,
  patterns: Patterns,
  is_nested: Bool,
  language: Language,
) -> Style {
  claim (result.strength == :semicolons) == grammar.has_any_comma(fragments_of(members), language)

  strength = strength_for(members, language)

  // A nested group that has semicolons will be put in brackets, which do an opener's job.
  needs_opener = is_nested and strength != :semicolons
  Style {
    strength,
    pattern: if needs_opener { patterns.nested(item_count) } else { patterns.plain },
  }
}

// Puts the separators between a group's members. The caller adds the opener.
pub fn join(members: [Member], style: Style, language: Language) -> Fragment {
  proved require (style.strength == :semicolons)
    == grammar.has_any_comma(fragments_of(members), language)
  claim result.readings() == readings_of(members)
  claim result.runs.size == grammar.run_count(fragments_of(members))
  claim grammar.is_series(result, fragments_of(members), style.pattern, language)

  var list = fragment.empty()
  spec items = fragments_of(members)
  spec var slots = Slots { spans: [] }
  for index, member in members {
    invariant list.readings() == readings_of(members[..index])
    invariant grammar.are_in_slots(list, items[..index], slots.spans, language)
    invariant grammar.are_separated(list.text, items, slots.spans, style.pattern, language)

    if index > 0 {
      fragment.add_text(edit list, separator(style, index, members.size, language))
    }

    spec start = list.text.size
    is_bracketed = needs_brackets(member.fragment.text, language)
    if is_bracketed { fragment.add_text(edit list, language.open_bracket) }
    fragment.append(edit list, member.fragment)
    if is_bracketed { fragment.add_text(edit list, language.close_bracket) }
    spec slots = Slots { spans: slots.spans + [Span { start, end: list.text.size }] }
  }

  list
}

fn strength_for(members: [Member], language: Language) -> Strength {
  if members.any(member => language.has_comma(member.fragment.text)) { return :semicolons }
  for index, member in members {
    // In "a and either b or c", the opener shows where the inner group starts, and it ends with
    // the list. Anywhere else, it takes a comma to show where it ends.
    is_clear = member.has_opener and index == members.size - 1
    if language.has_conjunction(member.fragment.text) and not is_clear { return :commas }
  }

  :plain
}

// No separator is stronger than a semicolon, so an item that has one is set off in another way.
fn needs_brackets(item: Str, language: Language) -> Bool { language.has_semicolon(item) }

// Returns what goes before the item at index, in a list of count items.
fn separator(style: Style, index: Int, count: Size, language: Language) -> Text {
  claim if style.strength == :semicolons { result.starts_with(language.semicolon) }

  mark = if style.strength == :semicolons { language.semicolon } else { language.comma }
  if index < count - 1 { return mark + language.space }
  is_marked = style.strength != :plain or (language.has_serial_comma and count > 2)
  if not is_marked { return style.pattern.conjunction }
  mark + style.pattern.bare_conjunction(language.comma)
}

pub spec fn readings_of(members: [Member]) -> [Reading] {
  members.flat_map(member => member.fragment.readings())
}

pub spec fn fragments_of(members: [Member]) -> [Fragment] { members.map(member => member.fragment) }

pub spec fn Member.outline(self) -> Outline {
  Outline { fragment: @fragment, parts: @parts, is_run: @is_run }
}

pub spec fn Member.is_lone(self) -> Bool {
  @fragment.phrases.size == 1 and @fragment.runs.size == 0 and not @is_run
}
