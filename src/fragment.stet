// Text that knows where its phrases are, and keeps track of them as it's put together.

// A range of UTF-8 bytes, from start up to but not including end.
pub data Span { start: Size, end: Size } where start <= end

// Words that were written once for a whole group, with the space that joins them to an item.
pub data Shared {
  span: Span,

  // If a noun among these words was made plural, all of the words as each phrase had them.
  singular: Text? = none,
}

// The same, before they have a place in a fragment.
pub data SharedWords { text: Text = "", singular: Text? = none }

// Where one phrase was written. The span has the words that are its own.
pub data Placement { span: Span, beginning: Shared? = none, ending: Shared? = none }

pub type Fragment {
  pub readonly text: Text = "",

  // One for each phrase, in the order that they were given.
  pub readonly phrases: List<Placement> = [],

  // One for each group, in the order that they open, so a group comes before those inside it.
  pub readonly groups: List<Span> = [],
}
  claim every phrase in @phrases { phrase.span.end <= @text.size }
  claim every group in @groups { group.end <= @text.size }

// Returns the words at one of this fragment's spans.
pub fn Fragment.text_at(self, span: Span) -> Str { @text[span.start..span.end] }

// Returns the phrases as they were given, by putting the shared words back on each item.
pub fn Fragment.restore(self) -> List<Text> {
  @phrases.map(
    phrase => @original(phrase.beginning) + @text_at(phrase.span) + @original(phrase.ending)
  )
}

fn Fragment.original(self, shared: Shared?) -> Text {
  words = shared else return ""
  words.singular else Text(@text_at(words.span))
}

// The functions that build a fragment aren't methods, so that the package's users don't get them.

pub fn empty() -> Fragment { Fragment {} }

pub fn of_phrase(phrase: Str) -> Fragment {
  Fragment { text: phrase, phrases: [Placement { span: Span { start: 0, end: phrase.size } }] }
}

// Adds text that belongs to no phrase, such as a comma.
pub fn add_text(edit fragment: Fragment, text: Str) { fragment.text.add(text) }

pub fn append(edit fragment: Fragment, other: Fragment) {
  offset = fragment.text.size
  fragment.text.add(other.text)
  fragment.phrases.append(other.phrases.map(phrase => phrase.shifted(offset)))
  fragment.groups.append(other.groups.map(group => group.shifted(offset)))
}

// Puts an opener before a list, and records the two as one group.
pub fn of_group(opener: Str, list: Fragment) -> Fragment {
  var group = Fragment { text: opener }
  append(edit group, list)
  group.groups.insert(0, Span { start: 0, end: group.text.size })
  group
}

// Puts shared words around a list whose phrases have none yet.
pub fn with_shared(beginning: SharedWords, list: Fragment, ending: SharedWords) -> Fragment {
  offset = beginning.text.size
  before = shared_at(0, beginning)
  after = shared_at(offset + list.text.size, ending)
  Fragment {
    text: beginning.text + list.text + ending.text,
    phrases: list.phrases.map(phrase => Placement {
      span: phrase.span.shifted(offset),
      beginning: before,
      ending: after,
    }),
    groups: list.groups.map(group => group.shifted(offset)),
  }
}

fn shared_at(start: Size, words: SharedWords) -> Shared? {
  if words.is_empty() { return none }
  Shared { span: Span { start, end: start + words.text.size }, singular: words.singular }
}

pub fn SharedWords.is_empty(self) -> Bool { @text.is_empty() and @singular is none }

fn Span.shifted(self, offset: Size) -> Span { Span { start: @start + offset, end: @end + offset } }

fn Shared.shifted(self, offset: Size) -> Shared { Shared { ..self, span: @span.shifted(offset) } }

fn Placement.shifted(self, offset: Size) -> Placement {
  Placement {
    span: @span.shifted(offset),
    beginning: @beginning.map(shared => shared.shifted(offset)),
    ending: @ending.map(shared => shared.shifted(offset)),
  }
}
