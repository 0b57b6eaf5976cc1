// Names are compared exactly, but some differences between them can't be seen by a reader.

import unicode

// What a name looks like, whatever its invisible characters, its kind and number of spaces, and the
// way that its accents and ligatures were typed.
pub fn appearance(name: Str) -> Text {
  var visible = ""
  for c in name.chars {
    if not unicode.is_default_ignorable(c) { visible.push_char(c) }
  }

  unicode.words(unicode.nfkc(visible)).join(" ")
}

// Names that look the same are the same.
pub spec fn have_one_spelling(names: [Text]) -> Bool {
  every a in names {
    every b in names { a == b or appearance(a) != appearance(b) }
  }
}
