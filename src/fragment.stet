// What `join` returns, which is text that knows where its phrases are.

part fragment/builders, fragment/order, fragment/readings

// A range of UTF-8 bytes, from start up to but not including end.
pub data Span { start: Size, end: Size } where start <= end

// Words that were written once for a whole group, with the space that joins them to an item.
pub data Shared {
  span: Span,

  // If a noun among these words was made plural, all of the words as each phrase had them.
  singular: Text? = none,
}

// Where one phrase was written. The span has the words that are its own.
pub data Placement { span: Span, beginning: Shared? = none, ending: Shared? = none }

// Where a letter was made a capital, and the letter that it was.
pub data Capital { span: Span, original: Text }

pub type Fragment {
  pub readonly text: Text = "",

  // One for each phrase, in the order that they were given.
  pub readonly phrases: List<Placement> = [],

  // One for each group, in the order that they open, so a group comes before those inside it.
  pub readonly groups: List<Span> = [],

  // One for each run, in the text's order.
  pub readonly runs: List<Span> = [],

  // The letter that was changed to start a sentence, if one was.
  pub readonly capital: Capital? = none,
}
  // Whatever makes or changes a fragment has to prove that its spans are in order and in its text.
  claim are_in_order(@phrases, @text.size)
  claim every group in @groups { group.end <= @text.size }
  claim are_runs(@runs, @phrases, @text.size)
  claim if @capital is some(capital) { capital.span.end <= @text.size }

// Returns the words at one of this fragment's spans.
pub fn Fragment.text_at(self, span: Span) -> Str { @text[span.start..span.end] }

// Returns the phrases as they were given, by putting the shared words back on each item.
pub fn Fragment.restore(self) -> List<Text> {
  claim result.size == @phrases.size
  claim every index, phrase in @phrases { result[index] == @given_phrase(phrase) }

  @phrases.map(
    phrase => @original(phrase.beginning) + @without_capital(phrase.span) + @original(phrase.ending)
  )
}

fn Fragment.original(self, shared: Shared?) -> Text {
  claim result == @given_words(shared)

  words = shared else return ""
  words.singular else @without_capital(words.span)
}

fn Fragment.without_capital(self, span: Span) -> Text {
  claim result == @given_at(span)

  if @capital is some(capital) and span.contains(capital.span) {
    @text[span.start..capital.span.start] + capital.original + @text[capital.span.end..span.end]
  } else {
    @text_at(span)
  }
}

internal fn Span.contains(self, inner: Span) -> Bool { @start <= inner.start and inner.end <= @end }
