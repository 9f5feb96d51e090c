// Writes a tree of items, from the inside out, since a group's punctuation depends on its members'.

import ./fragment { Fragment }
import ./item { Conjunction, Item }
import ./language { Language, Patterns }
import ./options { Options }
import ./punctuation { Member }

pub fn write(item: Item, is_nested: Bool, options: Options) -> Member {
  match item {
    :phrase(text) => Member { fragment: fragment.of_phrase(text) }

    // A group of one reads just as its item does.
    :group(_, [only]) => {
      member = write(only, is_nested, options)
      Member { fragment: fragment.of_group("", member.fragment), has_opener: member.has_opener }
    }
    :group(conjunction, items) => {
      members = items.map(inner => write(inner, true, options))
      write_group(members, conjunction, is_nested, options.language)
    }
  }
}

fn write_group(
  members: [Member],
  conjunction: Conjunction,
  is_nested: Bool,
  language: Language,
) -> Member {
  patterns = match conjunction {
    :all_of => language.and_patterns
    :one_of => language.or_patterns
  }

  style = punctuation.choose(members, patterns, is_nested, language)
  list = punctuation.join(members, style, language)
  opener = style.pattern.opener
  Member { fragment: fragment.of_group(opener, list), has_opener: not opener.is_blank() }
}
