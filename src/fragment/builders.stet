// Puts fragments together, and keeps their spans right. These aren't methods, so that the package's
// users don't get them.

part of fragment

// Shared words, before they have a place in a fragment.
pub data SharedWords { text: Text = "", singular: Text? = none }

pub fn SharedWords.is_empty(self) -> Bool { @text.is_empty() and @singular is none }

pub fn empty() -> Fragment {
  claim result.readings().size == 0

  Fragment {}
}

pub fn of_phrase(phrase: Str) -> Fragment {
  claim result.readings() == [unshared(phrase)]

  Fragment { text: phrase, phrases: [Placement { span: Span { start: 0, end: phrase.size } }] }
}

// Adds text that belongs to no phrase, such as a comma.
pub fn add_text(edit fragment: Fragment, text: Str) {
  claim fragment.readings() == (old fragment).readings()

  fragment.text.add(text)
}

pub fn append(edit fragment: Fragment, other: Fragment) {
  claim fragment.readings() == (old fragment).readings() + other.readings()

  spec before = fragment
  offset = fragment.text.size
  add_text(edit fragment, other.text)
  fragment.phrases.append(other.phrases.map(phrase => phrase.shifted_by(offset)))
  fragment.groups.append(other.groups.map(group => group.shifted_by(offset)))
  fragment.runs.append(other.runs.map(run => run.shifted_by(offset)))
  proof runs_are_appended(before, other, fragment.runs, fragment.phrases)
}

// Puts an opener before a list, and records the two as one group.
pub fn of_group(opener: Str, list: Fragment) -> Fragment {
  claim result.readings() == list.readings()

  var group = Fragment { text: opener }
  append(edit group, list)
  group.groups.insert(0, Span { start: 0, end: group.text.size })
  group
}

// Records a group's own span as a run's, since the caller gave no such group.
pub fn as_run(take group: Fragment) -> Fragment {
  proved require group.groups.size > 0 and group.phrases.size >= 2
  proved require covers_just(group.groups[0], group.phrases, 0, group.phrases.size - 1)

  span = group.groups.remove(0)
  group.runs = [span]
  group
}

// Puts shared words around a list whose phrases have none yet.
pub fn with_shared(beginning: SharedWords, list: Fragment, ending: SharedWords) -> Fragment {
  claim result.text == beginning.text + list.text + ending.text
  claim result.phrases.size == list.phrases.size
  claim every index, reading in list.readings() {
    result.readings()[index] == Reading {
      beginning: beginning.wording(),
      own_part: reading.own_part,
      ending: ending.wording(),
    }
  }

  offset = beginning.text.size
  before = shared_at(0, beginning)
  after = shared_at(offset + list.text.size, ending)
  Fragment {
    text: beginning.text + list.text + ending.text,
    phrases: list.phrases.map(phrase => Placement {
      span: phrase.span.shifted_by(offset),
      beginning: before,
      ending: after,
    }),
    groups: list.groups.map(group => group.shifted_by(offset)),
  }
}

fn shared_at(start: Size, words: SharedWords) -> Shared? {
  if words.is_empty() { return none }
  Shared { span: Span { start, end: start + words.text.size }, singular: words.singular }
}

// Makes a fragment from its parts, for a caller that has moved the spans itself.
pub fn of_parts(
  take text: Text,
  take phrases: List<Placement>,
  take groups: List<Span>,
  take runs: List<Span>,
  take capital: Capital,
) -> Fragment {
  proved require are_in_order(phrases, text.size) and are_runs(runs, phrases, text.size)
  proved require capital.span.end <= text.size and every group in groups { group.end <= text.size }

  Fragment { text, phrases, groups, runs, capital }
}

// Text that's put in front of a fragment moves all of its spans by the same amount.
fn Span.shifted_by(self, offset: Size) -> Span {
  Span { start: @start + offset, end: @end + offset }
}

fn Shared.shifted_by(self, offset: Size) -> Shared {
  Shared { ..self, span: @span.shifted_by(offset) }
}

fn Placement.shifted_by(self, offset: Size) -> Placement {
  Placement {
    span: @span.shifted_by(offset),
    beginning: @beginning.map(shared => shared.shifted_by(offset)),
    ending: @ending.map(shared => shared.shifted_by(offset)),
  }
}
