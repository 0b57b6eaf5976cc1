// Names are compared exactly, but some differences between them can't be seen by a reader.

import unicode
import ./problem { Problem }
import ./units { Name }

// What a name looks like, whatever its invisible characters, its kind and number of spaces, and the
// way that its accents and ligatures were typed.
pub fn appearance(name: Str) -> Text {
  var visible = ""
  for c in name.chars {
    if not unicode.is_default_ignorable(c) { visible.push_char(c) }
  }

  unicode.words(unicode.nfkc(visible)).join(" ")
}

// Two spellings would split one manager's awards, or one peer group's ranks. They could also be two
// people, so they aren't merged.
pub fn refuse_lookalikes(names: [Name]) {
  claim if succeeds { have_one_spelling(names) }
  claim if fails problem { are_lookalikes(problem, names) }

  once_each = Set.of(names).keys()
  var spellings = Map<Text, Name>()
  for at, name in once_each {
    invariant every seen in once_each[..at] { spellings.get(appearance(seen)) == seen }
    invariant every look, seen in spellings { names.has(seen) and appearance(seen) == look }

    first = spellings.get_or_insert(appearance(name), name)
    if first != name { fail Problem.lookalike_names(first, name) }
  }
}

// The problem names two of these, which differ but look the same.
pub spec fn are_lookalikes(problem: Problem, names: [Text]) -> Bool {
  problem is :lookalike_names(a, b)
    and names.has(a)
    and names.has(b)
    and a != b
    and appearance(a) == appearance(b)
}

// Names that look the same are the same.
pub spec fn have_one_spelling(names: [Text]) -> Bool {
  every a in names {
    every b in names { a == b or appearance(a) != appearance(b) }
  }
}
