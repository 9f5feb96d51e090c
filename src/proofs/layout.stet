// Shows that a faithful fragment's text has each protected name that its phrases have.

part of layout

pub proof fn names_reach_the_text(list: Fragment, phrases: [Text], options: Options) {
  require is_faithful(list, phrases, options)
  claim every name in options.protected_names {
    every phrase in phrases {
      if phrase.bytes.contains(name) { list.text.bytes.contains(name) }
    }
  }

  prove every name in options.protected_names {
    every index, phrase in phrases {
      if phrase.bytes.contains(name) { list.text.bytes.contains(name) }
    }
  } by {
    if phrase.bytes.find_bytes(name) is some(at) {
      name_is_in_one_piece(list.readings()[index], phrase, name, at, options)
      fragment.reading_is_in_text(list, index, name)
    }
  }
}

proof fn name_is_in_one_piece(
  reading: Reading,
  phrase: [u8],
  name: Text,
  at: Int,
  options: Options,
) {
  require matches(reading, phrase, options)
  require options.protected_names.has(name) and appears_at(phrase, name, at)
  claim reading.shows(name)

  start = reading.beginning.original.size
  end = start + reading.own_part.size
  if at + name.size <= start {
    plurals.name_survives(reading.beginning.written, phrase, 0, start, name, at, options)
  } else if at >= end {
    plurals.name_survives(reading.ending.written, phrase, end, phrase.size, name, at, options)
  } else {
    prove appears_at(reading.own_part, name, at - start)
  }
}
