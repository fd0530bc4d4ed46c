// Characters that would make a text mean something other than what an editor shows.
import unicode

// Returns whether an editor may start a new line after it.
pub fn is_line_break(c: Char) -> Bool { c is '\n'..='\r' | '\u{85}' | '\u{2028}' | '\u{2029}' }

// Returns whether it combines with the character before it, as an accent or a vowel sign does.
pub fn is_mark(c: Char) -> Bool {
  unicode.category(c) is :nonspacing_mark | :spacing_mark | :enclosing_mark
}

pub fn is_visible_mark(c: Char) -> Bool { is_mark(c) and not unicode.is_default_ignorable(c) }

// The four Hangul fillers are the only such letters.
pub fn is_invisible_letter(c: Char) -> Bool {
  unicode.is_letter(c) and unicode.is_default_ignorable(c)
}

// Returns whether a name begins or ends with something that leaves no mark. At the end, that's
// its last character, or the one that its last accents are on.
pub fn has_invisible_end(name: Str) -> Bool {
  require not name.is_empty()

  var chars = name.chars
  last = chars.next_back() else panic("the name isn't empty")
  is_invisible_at(name, 0)
    or is_invisible_at(name, name.size - last.utf8_size())
    or is_invisible_at(name, unicode.grapheme_start(name, name.size - 1))
}

fn is_invisible_at(text: Str, at: Size) -> Bool {
  (c, _) = text.bytes.decode_char(at) else panic("a character begins there")
  c.is_space() or unicode.is_default_ignorable(c)
}
