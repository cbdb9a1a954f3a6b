// How a name that someone chose is put among other text.

// Such a character breaks the line, or changes how the text after it is drawn. The three marks of
// direction aren't among them, since they only act as a letter of their script would.
pub fn is_control(c: Char) -> Bool {
  c is '\u{0}'..='\u{1f}' | '\u{7f}'..='\u{9f}' | '\u{2028}'..='\u{202e}' | '\u{2066}'..='\u{206f}'
}

// Show every name through this, so that it can't reorder the words or figures around it. It goes
// between Unicode's isolates, which unlike <bdi> also work in a message, a title or an <option>.
// An older release may have saved a control that would break out of those, so each becomes a space.
pub fn isolated(name: Str) -> Text {
  var inside = ""
  for c in name.chars {
    inside.push_char(if is_control(c) { ' ' } else { c })
  }

  // Nothing in ASCII is written from right to left.
  if inside.is_ascii() { inside } else { "\u{2068}{inside.trim()}\u{2069}" }
}
