// The names that a researcher types: which are blank, which are the same, and how they're printed.
import unicode

pub type Name = Text where not visible_part(it).is_empty(), "can't be blank"

// Names that have one key are one variety.
pub fn variety_key(name: Str) -> Text { unicode.name_key(visible_part(name)) }

// Leaves out spaces and invisible characters, which a worker can't tell apart on the sheet.
fn visible_part(name: Str) -> Text {
  var visible = ""
  for c in name.chars {
    is_blank = c.is_space() or c.is_unsafe_to_print() or unicode.is_default_ignorable(c)
    if not is_blank { visible.push_char(c) }
  }

  visible
}

// These invisible characters can mirror or reorder the words that follow a name.
pub fn without_direction_controls(name: Name) -> Name {
  var kept = ""
  for c in name.chars {
    is_control =
      c is '\u{61c}' | '\u{200e}' | '\u{200f}' | '\u{202a}'..='\u{202e}' | '\u{2066}'..='\u{2069}'
    if not is_control { kept.push_char(c) }
  }

  // allow(slow-guard): it's one more pass over each name, which loses nothing visible
  kept
}
