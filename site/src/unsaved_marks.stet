// Whose marks have been typed and not saved. What was typed goes with its row, so this is all
// that's left to tell the judge, and it lasts until the page is reloaded.
//
// A speaker's mark is unsaved from the first keystroke in their field, until that field is emptied
// or a save goes through. A save only counts if there has been no keystroke since it was sent, so
// each keystroke gets a number.

pub data MarkField { pen_id: Text, speaker_id: Text }

type Unsaved { latest_keystrokes: Map<MarkField, Int> = Map(), keystroke_count: Int = 0 }

var unsaved = Unsaved {}

pub fn has(field: MarkField) -> Bool { @unsaved.latest_keystrokes.has(field) }

// `text` is what the field now holds.
pub fn note_input(field: MarkField, text: Str) {
  if text == "" { forget(field) } else { note_a_keystroke(field) }
}

// A field takes no input while its mark is being sent, and then only its keys are heard. Some
// phones' keyboards don't say which key was pressed.
pub fn note_key(field: MarkField, key: Str) {
  may_be_a_digit = key.to_int() is not none or key == "Unidentified"
  if has(field) and may_be_a_digit { note_a_keystroke(field) }
}

pub fn latest_keystroke(field: MarkField) -> Int? { @unsaved.latest_keystrokes.get(field) }

// `sent` is what `latest_keystroke` gave as the mark was sent.
pub fn note_save(field: MarkField, sent: Int?) {
  if latest_keystroke(field) == sent { forget(field) }
}

fn note_a_keystroke(field: MarkField) {
  @unsaved.keystroke_count += 1
  @unsaved.latest_keystrokes[field] = @unsaved.keystroke_count
}

fn forget(field: MarkField) { _ = @unsaved.latest_keystrokes.swap_remove(field) }
