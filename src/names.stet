// The rules for a new name, whether it's an account's, a league's or a team's. They aren't on the
// names' types, since older releases saved names that break them.
import calls
import unicode
import ../share/naming { is_control }

// `field` is the form's field that the refusal is shown at.
pub fn check_new(name: Str, field: Str? = none) {
  if look_of(name).is_empty() or name.chars.any(is_control) {
    fail calls.invalid("That name has hidden characters. Type it without them.", field: field)
  }
}

// Two names look the same if they only differ in case, spaces, blanks or invisible characters.
pub fn look_of(name: Str) -> Text {
  var visible = ""
  for c in name.chars {
    if not is_unseen(c) { visible.push_char(c) }
  }

  unicode.name_key(visible)
}

fn is_unseen(c: Char) -> Bool {
  match c {
    // Unicode has no property for these, which leave no mark either.
    '\u{2800}' => true  // Braille's blank
    '\u{fff9}'..='\u{fffc}' => true  // Anchors for annotations and objects
    '\u{13430}'..='\u{1343f}' | '\u{13441}' | '\u{13442}' => true  // Egyptian joiners and blanks
    '\u{16fe4}' | '\u{1d159}' => true  // Khitan's filler, and music's null note
    else => unicode.is_default_ignorable(c)
      or unicode.category(c) is :space_separator | :line_separator | :paragraph_separator
  }
}
