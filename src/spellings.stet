// Names are compared exactly, but a reader can't see some differences, and overlooks capitals.

import unicode
import ./problem { Problem }
import ./units { Name }

// What a name looks like, whatever its invisible characters, its kind and number of spaces, and the
// way that its accents and ligatures were typed.
pub fn appearance(name: Str) -> Text {
  var visible = ""
  for c in name.chars {
    if not unicode.is_default_ignorable(c) { visible.push_char(c) }
  }

  unicode.words(unicode.nfkc(visible)).join(" ")
}

// A letter with its accents, in lower case. Most alphabets pair I with i, but Turkish pairs I with
// ı, and İ with i. So "KIR" is both "Kir" and "Kır" in capitals, though those are two names. No
// single key for a whole name could say that.
data SmallLetter { usual: Text, turkish: Text }

const dot_above = "\u{307}"

fn small_letters(look: Str) -> List<SmallLetter> {
  unicode.graphemes(unicode.nfd(look)).map(letter => SmallLetter {
    usual: unicode.fold_simple(letter),
    turkish: unicode.fold_simple(letter.replace("I{dot_above}", "i").replace("I", "ı")),
  })
}

// This goes letter for letter, so ß isn't SS.
fn are_same_letters(a: [SmallLetter], b: [SmallLetter]) -> Bool {
  a.size == b.size
    and every at in 0..a.size { a[at].usual == b[at].usual or a[at].turkish == b[at].turkish }
}

// An appearance without its capitals and dots. Only names that share it need to be compared.
fn outline(look: Str) -> Text {
  unicode.fold_simple(unicode.nfd(look)).replace(dot_above, "").replace("ı", "i")
}

// Two spellings would split one manager's awards, or one peer group's ranks. They could also be two
// people, so they aren't merged.
pub fn refuse_lookalikes(names: [Name]) {
  claim if succeeds { have_one_spelling(names) }
  claim if fails problem { are_lookalikes(problem, names) }

  once_each = Set.of(names).keys()
  var by_outline = Map<Text, List<Name>>()
  for at, name in once_each {
    invariant have_one_spelling(once_each[..at])
    invariant every seen in once_each[..at] {
      by_outline.get(outline(appearance(seen))) is some(group) and group.has(seen)
    }

    invariant every key, group in by_outline {
      every seen in group {
        once_each[..at].has(seen) and outline(appearance(seen)) == key
      }
    }

    look = appearance(name)
    prove not once_each[..at].has(name)
    edit similar = by_outline.get_or_insert(outline(look), [])
    for first in similar {
      first_look = appearance(first)
      if first_look == look { fail Problem.lookalike_names(first, name) }
      if are_same_letters(small_letters(first_look), small_letters(look)) {
        fail Problem.different_capitals(first, name)
      }
    }

    prove every seen in similar { not is_one_name(seen, name) and not is_one_name(name, seen) }
    prove every seen in once_each[..at] {
      not is_one_name(seen, name) and not is_one_name(name, seen)
    }

    similar.push(name)
  }
}

// The problem names two of these, and is right about how they differ.
pub spec fn are_lookalikes(problem: Problem, names: [Text]) -> Bool {
  opaque
  match problem {
    :lookalike_names(a, b) =>
      names.has(a) and names.has(b) and a != b and appearance(a) == appearance(b)
    :different_capitals(a, b) =>
      names.has(a) and names.has(b) and differ_only_in_capitals(appearance(a), appearance(b))
    else => false
  }
}

// Names that look the same, or would but for their capitals, are the same.
pub spec fn have_one_spelling(names: [Text]) -> Bool {
  every a in names {
    every b in names { a == b or not is_one_name(a, b) }
  }
}

spec fn is_one_name(a: Str, b: Str) -> Bool {
  appearance(a) == appearance(b) or differ_only_in_capitals(appearance(a), appearance(b))
}

spec fn differ_only_in_capitals(a: Str, b: Str) -> Bool {
  a != b and outline(a) == outline(b) and are_same_letters(small_letters(a), small_letters(b))
}
