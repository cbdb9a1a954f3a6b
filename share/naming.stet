// How a name that someone chose is put among other text.

// Such a character breaks the line, or changes how the text after it is drawn. The three marks of
// direction aren't among them, since they only act as a letter of their script would.
pub fn is_control(c: Char) -> Bool {
  c is '\u{0}'..='\u{1f}' | '\u{7f}'..='\u{9f}' | '\u{2028}'..='\u{202e}' | '\u{2066}'..='\u{206f}'
}
