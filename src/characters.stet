// Characters that would make a text mean something other than what an editor shows.

// Returns whether an editor may start a new line after it.
pub fn is_line_break(c: Char) -> Bool { c is '\n'..='\r' | '\u{85}' | '\u{2028}' | '\u{2029}' }
