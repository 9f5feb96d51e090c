// Text that knows where its phrases are, and keeps track of them as it's put together.

// A range of UTF-8 bytes, from start up to but not including end.
pub data Span { start: Size, end: Size } where start <= end

// Where one phrase was written.
pub data Placement { span: Span }

pub type Fragment {
  pub readonly text: Text = "",

  // One for each phrase, in the order that they were given.
  pub readonly phrases: List<Placement> = [],

  // One for each group, in the order that they open, so a group comes before those inside it.
  pub readonly groups: List<Span> = [],
}
  claim every phrase in @phrases { phrase.span.end <= @text.size }
  claim every group in @groups { group.end <= @text.size }

// Returns the words at one of this fragment's spans.
pub fn Fragment.text_at(self, span: Span) -> Str { @text[span.start..span.end] }

// The functions that build a fragment aren't methods, so that the package's users don't get them.

pub fn empty() -> Fragment { Fragment {} }

pub fn of_phrase(phrase: Str) -> Fragment {
  Fragment { text: phrase, phrases: [Placement { span: Span { start: 0, end: phrase.size } }] }
}

// Adds text that belongs to no phrase, such as a comma.
pub fn add_text(edit fragment: Fragment, text: Str) { fragment.text.add(text) }

pub fn append(edit fragment: Fragment, other: Fragment) {
  offset = fragment.text.size
  fragment.text.add(other.text)
  fragment.phrases.append(other.phrases.map(phrase => phrase.shifted(offset)))
  fragment.groups.append(other.groups.map(group => group.shifted(offset)))
}

// Puts an opener before a list, and records the two as one group.
pub fn of_group(opener: Str, list: Fragment) -> Fragment {
  var group = Fragment { text: opener }
  append(edit group, list)
  group.groups.insert(0, Span { start: 0, end: group.text.size })
  group
}

fn Span.shifted(self, offset: Size) -> Span { Span { start: @start + offset, end: @end + offset } }

fn Placement.shifted(self, offset: Size) -> Placement { Placement { span: @span.shifted(offset) } }
