// What an account, a league or a team may be called. share/isolation.stet has how a name is shown.
import calls
import unicode
import ../share/isolation { is_control }

// A league's or a team's name. A form shows the message that follows each `where`.
pub type Name = Text
  where not it.is_blank() and it.char_count() <= 40, "Enter a name of up to 40 characters."

// An account's name.
pub type UserName = Text
  where not it.is_blank() and it.char_count() <= 100, "Enter a name of up to 100 characters."

// The rules below aren't on those types, since older releases saved names that break them. `field`
// is the form's field that a refusal is shown at.
pub fn check_new(name: Str, field: Str? = none) {
  if look_of(name).is_empty() or name.chars.any(is_control) {
    fail calls.invalid("That name has hidden characters. Type it without them.", field: field)
  }
}

// Offers and the log tell teams apart by name. `others` are the names of the league's other teams.
pub fn check_new_for_team(name: Str, others: [Text], field: Str? = none) {
  check_new(name, field: field)
  if is_taken(name, others) {
    fail calls.invalid("Another team has that name.", field: field)
  }
}

pub fn is_taken(name: Str, others: [Text]) -> Bool {
  wanted = look_of(name)
  others.any(other => look_of(other) == wanted)
}

// Two names look the same if they only differ in case, spaces, blanks or invisible characters.
fn look_of(name: Str) -> Text {
  var visible = ""
  for c in name.chars {
    if not is_unseen(c) { visible.push_char(c) }
  }

  unicode.name_key(visible)
}

fn is_unseen(c: Char) -> Bool {
  match c {
    // Unicode has no property for these, which leave no mark either.
    '\u{2800}' => true  // Braille's blank
    '\u{fff9}'..='\u{fffc}' => true  // Anchors for annotations and objects
    '\u{13430}'..='\u{1343f}' | '\u{13441}' | '\u{13442}' => true  // Egyptian joiners and blanks
    '\u{16fe4}' | '\u{1d159}' => true  // Khitan's filler, and music's null note
    else => unicode.is_default_ignorable(c)
      or unicode.category(c) is :space_separator | :line_separator | :paragraph_separator
  }
}
