// What counts as a space at either end of a pile's name.

import unicode

// Exported files and pasted text often add a zero-width space, a mark of direction, a word joiner
// or a byte-order mark. Unicode doesn't call those spaces, but nobody can see them either.
pub fn trim(name: Str) -> Str {
  unicode.trim_where(name, char => {
    char.is_space() or char is '\u{200b}' | '\u{200e}' | '\u{200f}' | '\u{2060}' | '\u{feff}'
  })
}
