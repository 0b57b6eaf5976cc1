// Names are compared exactly, but a reader can't see some differences, and overlooks capitals.

import unicode
import ./problem { Problem }
import ./units { Name }

// What a name looks like, whatever its invisible characters, its kind and number of spaces, and the
// way that its accents and ligatures were typed.
pub fn appearance(name: Str) -> Text {
  var visible = ""
  for c in name.chars {
    if not unicode.is_default_ignorable(c) { visible.push_char(c) }
  }

  unicode.words(unicode.nfkc(visible)).join(" ")
}

// Whether two names look the same, letter for letter, apart from their capitals. So ß isn't SS.
fn have_same_letters(a: Str, b: Str) -> Bool {
  first = letters(a)
  second = letters(b)
  outline(a) == outline(b)
    and first.size == second.size
    and every at, letter in first { is_same_letter(letter, second[at]) }
}

// Each letter is followed by its accents, as separate characters.
fn letters(name: Str) -> List<Text> {
  unicode.graphemes(appearance(name)).map(letter => unicode.nfd(letter))
}

const dot_above = "\u{307}"

// Most alphabets pair I with i, but Turkish pairs I with ı, and İ with i. So "KIR" is both "Kir"
// and "Kır" in capitals, though those are two names. No single key could say that.
fn is_same_letter(a: Str, b: Str) -> Bool {
  unicode.equals_no_case(a, b) or lower_turkish_i(a) == lower_turkish_i(b)
}

fn lower_turkish_i(letter: Str) -> Text { letter.replace("I{dot_above}", "i").replace("I", "ı") }

// A name without its capitals and dots. Names that have the same letters share it.
fn outline(name: Str) -> Text {
  unicode.fold_simple(unicode.nfd(appearance(name))).replace(dot_above, "").replace("ı", "i")
}

// Two spellings would split one manager's awards, or one peer group's ranks. They could also be two
// people, so they aren't merged.
pub fn refuse_lookalikes(names: [Name]) {
  claim if succeeds { have_one_spelling(names) }
  claim if fails problem { are_lookalikes(problem, names) }

  once_each = Set.of(names).keys()
  var spellings = Map<Text, Name>()
  for at, name in once_each {
    invariant every seen in once_each[..at] { spellings.get(appearance(seen)) == seen }
    invariant every look, seen in spellings { names.has(seen) and appearance(seen) == look }

    first = spellings.get_or_insert(appearance(name), name)
    if first != name { fail Problem.lookalike_names(first, name) }
  }
}

// The problem names two of these, which differ but look the same.
pub spec fn are_lookalikes(problem: Problem, names: [Text]) -> Bool {
  problem is :lookalike_names(a, b)
    and names.has(a)
    and names.has(b)
    and a != b
    and appearance(a) == appearance(b)
}

// Names that look the same, or would but for their capitals, are the same.
pub spec fn have_one_spelling(names: [Text]) -> Bool {
  every a in names {
    every b in names {
      a == b or (appearance(a) != appearance(b) and not have_same_letters(a, b))
    }
  }
}
