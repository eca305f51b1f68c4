// Keeps right-to-left letters from turning the words and figures around them backward. It's done
// with Unicode's invisible marks, and not with markup, so that it also holds in text that's copied.

const begin_isolate = "\u{2068}"
const end_isolate = "\u{2069}"

// Text between the marks runs the way of its first letter, and counts as one neutral sign outside
// them. Text that can't turn anything is left exactly as it is.
pub fn isolated(text: Str) -> Text {
  var inside = "", needs_marks = false
  for letter in text.chars {
    if can_turn_text(letter) { needs_marks = true }
    if not can_undo_isolation(letter) { inside.push_char(letter) }
  }

  if needs_marks { "{begin_isolate}{inside}{end_isolate}" } else { text }
}

// The marks are only for the eye, so a voice or a screen reader gets text without them.
pub fn unmarked(text: Str) -> Text { text.replace(begin_isolate, "").replace(end_isolate, "") }

table can_turn_text(letter: Char) -> Bool {
  // The blocks that Unicode keeps for right-to-left scripts.
  '\u{590}'..='\u{8ff}'     => true
  '\u{fb1d}'..='\u{fdff}'   => true
  '\u{fe70}'..='\u{fefe}'   => true
  '\u{10800}'..='\u{10fff}' => true
  '\u{1e800}'..='\u{1efff}' => true
  // The marks that set a direction.
  '\u{200f}'                => true
  '\u{202a}'..='\u{202e}'   => true
  '\u{2066}'..='\u{2069}'   => true
  else                      => false
}

// A pasted name can have an isolate's marks of its own, or the end of a paragraph.
fn can_undo_isolation(letter: Char) -> Bool {
  letter is '\u{2066}'..='\u{2069}' | '\n' | '\r' | '\u{1c}'..='\u{1e}' | '\u{85}' | '\u{2029}'
}
