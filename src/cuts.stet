// Where a group's phrases are cut, and what the proofs need to know about that.

import ./names { touches_name }
import ./options { Options }

// How many bytes come off the beginning and the ending of each phrase.
pub data Cuts { beginning: Size, ending: Size }

pub const no_cuts = Cuts { beginning: 0, ending: 0 }

pub fn Cuts.beginning_of(self, phrase: Str) -> Str { phrase[..@beginning] }

pub fn Cuts.own_part_of(self, phrase: Str) -> Str { phrase[@beginning..phrase.size - @ending] }

pub fn Cuts.ending_of(self, phrase: Str) -> Str { phrase[phrase.size - @ending..] }

// The kinds of place where a phrase is cut.
pub type Place =
  | after_words       // the |red team
  | after_lead_in     // flights to |Paris, Texas
  | after_first_part  // state|-owned
  | before_ending     // the red| team, or first-|order

// All that the proofs need of one cut is that it's inside its phrase, and outside every name.
pub spec fn is_safe_cut(phrase: [u8], place: Place, size: Int, names: [Text]) -> Bool {
  at = if place == :before_ending { phrase.size - size } else { size }
  0 < at < phrase.size and not touches_name(phrase, at, at, names)
}

// Whether a phrase can lose both ends, and keep any comma that it has.
pub spec fn can_be_cut(phrase: [u8], cuts: Cuts, first: [u8], options: Options) -> Bool {
  can_lose_ends(phrase, cuts, first, options.protected_names)
    and (not options.language.contains_comma(phrase)
      or options.language.contains_comma(phrase[cuts.beginning..phrase.size - cuts.ending]))
}

pub spec fn can_lose_ends(phrase: [u8], cuts: Cuts, first: [u8], names: [Text]) -> Bool {
  can_lose_beginning(phrase, cuts.beginning, first, names)
    and can_lose_ending(phrase, cuts.ending, first, names)
    and leaves_something(phrase, cuts.beginning + cuts.ending)
}

// A phrase can lose bytes if the group's first phrase has the same ones, and no name is cut.
spec fn can_lose_beginning(phrase: [u8], size: Int, first: [u8], names: [Text]) -> Bool {
  begin_alike(phrase, first, size) and not touches_name(phrase, size, size, names)
}

pub spec fn can_lose_ending(phrase: [u8], size: Int, first: [u8], names: [Text]) -> Bool {
  at = phrase.size - size
  end_alike(phrase, first, size) and not touches_name(phrase, at, at, names)
}

pub spec fn begin_alike(a: [u8], b: [u8], size: Int) -> Bool {
  0 <= size <= min(a.size, b.size) and a[..size] == b[..size]
}

pub spec fn end_alike(a: [u8], b: [u8], size: Int) -> Bool {
  0 <= size <= min(a.size, b.size) and a[a.size - size..] == b[b.size - size..]
}

pub spec fn leaves_something(phrase: [u8], removed: Int) -> Bool {
  removed == 0 or removed < phrase.size
}
