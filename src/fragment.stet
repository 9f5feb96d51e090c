// Text that knows where its phrases are, and keeps track of them as it's put together.

// A range of UTF-8 bytes, from start up to but not including end.
pub data Span { start: Size, end: Size } where start <= end

// Words that were written once for a whole group, with the space that joins them to an item.
pub data Shared {
  span: Span,

  // If a noun among these words was made plural, all of the words as each phrase had them.
  singular: Text? = none,
}

// The same, before they have a place in a fragment.
pub data SharedWords { text: Text = "", singular: Text? = none }

// Where one phrase was written. The span has the words that are its own.
pub data Placement { span: Span, beginning: Shared? = none, ending: Shared? = none }

// Where a letter was made a capital, and the letter that it was.
pub data Capital { span: Span, original: Text }

pub type Fragment {
  pub readonly text: Text = "",

  // One for each phrase, in the order that they were given.
  pub readonly phrases: List<Placement> = [],

  // One for each group, in the order that they open, so a group comes before those inside it.
  pub readonly groups: List<Span> = [],

  // One for each run, in the text's order.
  pub readonly runs: List<Span> = [],

  // The letter that was changed to start a sentence, if one was.
  pub readonly capital: Capital? = none,
}
  claim are_in_order(@phrases, @text.size)
  claim every group in @groups { group.end <= @text.size }
  claim are_runs(@runs, @phrases, @text.size)
  claim if @capital is some(capital) { capital.span.end <= @text.size }

// Returns the words at one of this fragment's spans.
pub fn Fragment.text_at(self, span: Span) -> Str { @text[span.start..span.end] }

// Returns the phrases as they were given, by putting the shared words back on each item.
pub fn Fragment.restore(self) -> List<Text> {
  claim result.size == @phrases.size
  claim every index, phrase in @phrases { result[index] == @given_phrase(phrase) }

  @phrases.map(
    phrase => @original(phrase.beginning) + @without_capital(phrase.span) + @original(phrase.ending)
  )
}

fn Fragment.original(self, shared: Shared?) -> Text {
  claim result == @given_words(shared)

  words = shared else return ""
  words.singular else @without_capital(words.span)
}

fn Fragment.without_capital(self, span: Span) -> Text {
  claim result == @given_at(span)

  if @capital is some(capital) and span.contains(capital.span) {
    @text[span.start..capital.span.start] + capital.original + @text[capital.span.end..span.end]
  } else {
    @text_at(span)
  }
}

// The functions that build a fragment aren't methods, so that the package's users don't get them.

pub fn empty() -> Fragment {
  claim result.readings().size == 0

  Fragment {}
}

pub fn of_phrase(phrase: Str) -> Fragment {
  claim result.readings() == [unshared(phrase)]

  Fragment { text: phrase, phrases: [Placement { span: Span { start: 0, end: phrase.size } }] }
}

// Adds text that belongs to no phrase, such as a comma.
pub fn add_text(edit fragment: Fragment, text: Str) {
  claim fragment.readings() == (old fragment).readings()

  fragment.text.add(text)
}

pub fn append(edit fragment: Fragment, other: Fragment) {
  claim fragment.readings() == (old fragment).readings() + other.readings()

  spec before = fragment
  offset = fragment.text.size
  add_text(edit fragment, other.text)
  fragment.phrases.append(other.phrases.map(phrase => phrase.shifted_by(offset)))
  fragment.groups.append(other.groups.map(group => group.shifted_by(offset)))
  fragment.runs.append(other.runs.map(run => run.shifted_by(offset)))
  proof runs_are_appended(before, other, fragment.runs, fragment.phrases)
}

// Puts an opener before a list, and records the two as one group.
pub fn of_group(opener: Str, list: Fragment) -> Fragment {
  claim result.readings() == list.readings()

  var group = Fragment { text: opener }
  append(edit group, list)
  group.groups.insert(0, Span { start: 0, end: group.text.size })
  group
}

// Records a group's own span as a run's, since the caller gave no such group.
pub fn as_run(take group: Fragment) -> Fragment {
  proved require group.groups.size > 0 and group.phrases.size >= 2
  proved require covers_just(group.groups[0], group.phrases, 0, group.phrases.size - 1)

  span = group.groups.remove(0)
  group.runs = [span]
  group
}

// Puts shared words around a list whose phrases have none yet.
pub fn with_shared(beginning: SharedWords, list: Fragment, ending: SharedWords) -> Fragment {
  claim result.text == beginning.text + list.text + ending.text
  claim result.phrases.size == list.phrases.size
  claim every index, reading in list.readings() {
    result.readings()[index] == Reading {
      beginning: beginning.wording(),
      own_part: reading.own_part,
      ending: ending.wording(),
    }
  }

  offset = beginning.text.size
  before = shared_at(0, beginning)
  after = shared_at(offset + list.text.size, ending)
  Fragment {
    text: beginning.text + list.text + ending.text,
    phrases: list.phrases.map(phrase => Placement {
      span: phrase.span.shifted_by(offset),
      beginning: before,
      ending: after,
    }),
    groups: list.groups.map(group => group.shifted_by(offset)),
  }
}

// Makes a fragment from its parts, for a caller that has moved the spans itself.
pub fn of_parts(
  take text: Text,
  take phrases: List<Placement>,
  take groups: List<Span>,
  take runs: List<Span>,
  take capital: Capital,
) -> Fragment {
  proved require are_in_order(phrases, text.size) and are_runs(runs, phrases, text.size)
  proved require capital.span.end <= text.size and every group in groups { group.end <= text.size }

  Fragment { text, phrases, groups, runs, capital }
}

fn shared_at(start: Size, words: SharedWords) -> Shared? {
  if words.is_empty() { return none }
  Shared { span: Span { start, end: start + words.text.size }, singular: words.singular }
}

pub fn SharedWords.is_empty(self) -> Bool { @text.is_empty() and @singular is none }

// Text that's put in front of a fragment moves all of its spans by the same amount.
fn Span.shifted_by(self, offset: Size) -> Span {
  Span { start: @start + offset, end: @end + offset }
}

fn Shared.shifted_by(self, offset: Size) -> Shared {
  Shared { ..self, span: @span.shifted_by(offset) }
}

fn Placement.shifted_by(self, offset: Size) -> Placement {
  Placement {
    span: @span.shifted_by(offset),
    beginning: @beginning.map(shared => shared.shifted_by(offset)),
    ending: @ending.map(shared => shared.shifted_by(offset)),
  }
}

internal fn Span.contains(self, inner: Span) -> Bool { @start <= inner.start and inner.end <= @end }

// The claims are written in terms of these definitions.

// What a placement's spans say.
pub spec data Reading { beginning: Wording, own_part: [u8], ending: Wording }

// Shared words as the text has them, and with any plural undone.
pub spec data Wording { written: [u8] = [], original: [u8] = [] }

pub spec fn whole(reading: Reading) -> [u8] {
  reading.beginning.original + reading.own_part + reading.ending.original
}

pub spec fn unshared(phrase: [u8]) -> Reading {
  Reading { beginning: Wording {}, own_part: phrase, ending: Wording {} }
}

internal spec fn Fragment.readings(self) -> [Reading] {
  @phrases.map(phrase => reading_at(@text, phrase))
}

pub spec fn SharedWords.wording(self) -> Wording {
  Wording { written: @text.bytes, original: (@singular else @text).bytes }
}

spec fn reading_at(text: [u8], phrase: Placement) -> Reading {
  Reading {
    beginning: wording_at(text, phrase.beginning),
    own_part: bytes_at(text, phrase.span),
    ending: wording_at(text, phrase.ending),
  }
}

spec fn wording_at(text: [u8], shared: Shared?) -> Wording {
  words = shared else return Wording {}
  written = bytes_at(text, words.span)
  Wording {
    written,
    original: if words.singular is some(singular) { singular.bytes } else { written },
  }
}

spec fn bytes_at(text: [u8], span: Span) -> [u8] {
  if span.end <= text.size { text[span.start..span.end] } else { [] }
}

// A phrase with its shared words, and with any plural or capital undone.
internal spec fn Fragment.given_phrase(self, phrase: Placement) -> [u8] {
  @given_words(phrase.beginning) + @given_at(phrase.span) + @given_words(phrase.ending)
}

spec fn Fragment.given_words(self, shared: Shared?) -> [u8] {
  words = shared else return []
  if words.singular is some(singular) { singular.bytes } else { @given_at(words.span) }
}

spec fn Fragment.given_at(self, span: Span) -> [u8] {
  if @capital is some(capital)
      and span.start <= capital.span.start
      and capital.span.end <= span.end <= @text.size {
    @text.bytes[span.start..capital.span.start]
      + capital.original
      + @text.bytes[capital.span.end..span.end]
  } else {
    bytes_at(@text, span)
  }
}

// A phrase's beginning, its own words and its ending have to come in that order.
spec fn Placement.fits(self, size: Int) -> Bool {
  (@beginning?.span.end else 0) <= @span.start
    and @span.end <= (@ending?.span.start else size)
    and @outer_end() <= size
}

// Whether each phrase is inside the text, and comes after all the earlier ones. So do its shared
// words, unless they're the very same ones.
pub spec fn are_in_order(phrases: [Placement], text_size: Int) -> Bool {
  every later, phrase in phrases {
    phrase.fits(text_size) and every earlier in 0..later { phrases[earlier].precedes(phrase) }
  }
}

spec fn Placement.precedes(self, later: Placement) -> Bool {
  @span.end <= later.span.start
    and (@shares_words_with(later) or @outer_end() <= later.outer_start())
}

// Whether each span is inside the text, after all the earlier ones, and covers a run of phrases.
pub spec fn are_runs(runs: [Span], phrases: [Placement], text_size: Int) -> Bool {
  opaque
  every later, run in runs {
    run.end <= text_size
      and covers_run(run, phrases)
      and every earlier in 0..later { runs[earlier].end <= run.start }
  }
}

spec fn covers_run(run: Span, phrases: [Placement]) -> Bool {
  any last in 1..phrases.size {
    any first in 0..last { covers_just(run, phrases, first, last) }
  }
}

// Whether the phrases from first to last all share the same words, and a span covers them and those
// words, and nothing of any other phrase.
pub spec fn covers_just(run: Span, phrases: [Placement], first: Int, last: Int) -> Bool {
  0 <= first < phrases.size and every index, phrase in phrases {
    if first <= index <= last {
      phrase.shares_something()
        and phrase.shares_words_with(phrases[first])
        and run.start <= phrase.outer_start()
        and phrase.outer_end() <= run.end
    } else {
      phrase.outer_end() <= run.start or run.end <= phrase.outer_start()
    }
  }
}

internal spec fn Placement.shares_something(self) -> Bool {
  @beginning is not none or @ending is not none
}

internal spec fn Placement.shares_words_with(self, other: Placement) -> Bool {
  @beginning == other.beginning and @ending == other.ending
}

spec fn Placement.outer_start(self) -> Int { @beginning?.span.start else @span.start }

spec fn Placement.outer_end(self) -> Int { @ending?.span.end else @span.end }

internal spec fn Reading.shows(self, words: [u8]) -> Bool {
  @beginning.written.contains(words) or @own_part.contains(words) or @ending.written.contains(words)
}

// Whether this is the span of some phrase's own words, or of words that it shares.
internal spec fn Fragment.has_words_at(self, span: Span) -> Bool {
  any phrase in @phrases {
    phrase.beginning?.span == span or phrase.span == span or phrase.ending?.span == span
  }
}

internal spec fn Fragment.shows(self, words: [u8]) -> Bool {
  any span: Span {
    @has_words_at(span) and bytes_at(@text, span).contains(words)
  }
}

pub proof fn reading_is_in_text(list: Fragment, index: Int, words: [u8]) {
  require 0 <= index < list.phrases.size and list.readings()[index].shows(words)
  claim list.text.bytes.contains(words) and list.shows(words)
}

proof fn runs_are_appended(left: Fragment, right: Fragment, runs: [Span], phrases: [Placement]) {
  require phrases == left.phrases + right.phrases.map(phrase => phrase.shifted_by(left.text.size))
  require runs == left.runs + right.runs.map(run => run.shifted_by(left.text.size))
  claim are_runs(runs, phrases, left.text.size + right.text.size)

  count = left.phrases.size
  prove every index in left.runs.size..runs.size { covers_run(runs[index], phrases) } by {
    run = right.runs[index - left.runs.size]
    prove every last in 1..right.phrases.size {
      every first in 0..last {
        if covers_just(run, right.phrases, first, last) { covers_run(runs[index], phrases) }
      }
    } by {
      prove covers_just(runs[index], phrases, count + first, count + last)
    }
  }
}
