// Finds the protected names in a phrase.

// Whether some name has a byte in start..end. If that range is empty, whether it's inside a name.
pub spec fn touches_name(phrase: [u8], start: Int, end: Int, names: [Text]) -> Bool {
  any name in names {
    any at in start - name.size + 1..end { appears_at(phrase, name, at) }
  }
}

// Whether changing the bytes in start..end would alter a name. Names may overlap each other.
pub fn is_protected(phrase: Str, start: Size, end: Size, names: [Text]) -> Bool {
  require start <= end <= phrase.size
  claim result == touches_name(phrase, start, end, names)

  for name in names {
    for at in max(start - name.size + 1, 0)..end {
      if phrase.bytes[at..].starts_with(name) { return true }
    }
  }

  false
}

// Whether a cut at this position would split a name.
pub fn splits_name(phrase: Str, at: Size, names: [Text]) -> Bool {
  is_protected(phrase, at, at, names)
}
