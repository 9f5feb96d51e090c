// What the text at a fragment's spans says, for the claims about words. Nothing here runs.

part of fragment

// What a placement's spans say.
pub spec data Reading { beginning: Wording, own_part: [u8], ending: Wording }

// Shared words as the text has them, and with any plural undone.
pub spec data Wording { written: [u8] = [], original: [u8] = [] }

pub spec fn whole(reading: Reading) -> [u8] {
  reading.beginning.original + reading.own_part + reading.ending.original
}

pub spec fn unshared(phrase: [u8]) -> Reading {
  Reading { beginning: Wording {}, own_part: phrase, ending: Wording {} }
}

internal spec fn Fragment.readings(self) -> [Reading] {
  @phrases.map(phrase => reading_at(@text, phrase))
}

pub spec fn SharedWords.wording(self) -> Wording {
  Wording { written: @text.bytes, original: (@singular else @text).bytes }
}

spec fn reading_at(text: [u8], phrase: Placement) -> Reading {
  Reading {
    beginning: wording_at(text, phrase.beginning),
    own_part: bytes_at(text, phrase.span),
    ending: wording_at(text, phrase.ending),
  }
}

spec fn wording_at(text: [u8], shared: Shared?) -> Wording {
  words = shared else return Wording {}
  written = bytes_at(text, words.span)
  Wording {
    written,
    original: if words.singular is some(singular) { singular.bytes } else { written },
  }
}

spec fn bytes_at(text: [u8], span: Span) -> [u8] {
  if span.end <= text.size { text[span.start..span.end] } else { [] }
}

// A phrase with its shared words, and with any plural or capital undone.
internal spec fn Fragment.given_phrase(self, phrase: Placement) -> [u8] {
  @given_words(phrase.beginning) + @given_at(phrase.span) + @given_words(phrase.ending)
}

spec fn Fragment.given_words(self, shared: Shared?) -> [u8] {
  words = shared else return []
  if words.singular is some(singular) { singular.bytes } else { @given_at(words.span) }
}

spec fn Fragment.given_at(self, span: Span) -> [u8] {
  if @capital is some(capital)
      and span.start <= capital.span.start
      and capital.span.end <= span.end <= @text.size {
    @text.bytes[span.start..capital.span.start]
      + capital.original
      + @text.bytes[capital.span.end..span.end]
  } else {
    bytes_at(@text, span)
  }
}

internal spec fn Reading.shows(self, words: [u8]) -> Bool {
  @beginning.written.contains(words) or @own_part.contains(words) or @ending.written.contains(words)
}

// Whether this is the span of some phrase's own words, or of words that it shares.
internal spec fn Fragment.has_words_at(self, span: Span) -> Bool {
  any phrase in @phrases {
    phrase.beginning?.span == span or phrase.span == span or phrase.ending?.span == span
  }
}

internal spec fn Fragment.shows(self, words: [u8]) -> Bool {
  any span: Span {
    @has_words_at(span) and bytes_at(@text, span).contains(words)
  }
}

pub proof fn reading_is_in_text(list: Fragment, index: Int, words: [u8]) {
  require 0 <= index < list.phrases.size and list.readings()[index].shows(words)
  claim list.text.bytes.contains(words) and list.shows(words)
}
