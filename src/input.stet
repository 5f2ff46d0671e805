// What the readers of the agency, the bookings and a stocktake share: their mistakes and names.
must only panic explicitly

import json
import scan
import unicode

// A mistake in an input file, in words for the person who wrote it.
pub data Mistake { message: Text }

// Names that look alike are the same name, so each is put in this form as it's read. It has no
// space at either end, and an accented letter is one character.
pub fn tidy_name(name: Str) -> Text { unicode.nfc(unicode.trim(name)) }

// Returns the name in its tidy form. `owner` is the list or the field that has it.
pub fn checked_name(typed: Str, owner: Str) -> Text {
  name = tidy_name(typed)

  // Names are printed in the report, where a control character could garble it.
  if name.is_empty() or typed.chars.any(char => char.is_unsafe_to_print()) {
    fail Mistake { message: "a name in \"{owner}\" is blank or has a control character" }
  }

  name
}

pub fn with_tidy_names<T: Copy>(entries: Map<Text, T>, owner: Str) -> Map<Text, T> {
  var tidied = Map<Text, T>()
  for typed, entry in entries {
    name = checked_name(typed, owner)
    if tidied.has(name) {
      fail Mistake { message: "\"{owner}\" lists \"{name}\" twice" }
    }

    tidied[name] = entry
  }

  tidied
}

// `listed` has the names that `owner` gives, and `items` those of the agency's items.
pub fn check_items_exist(listed: [Text], owner: Str, items: Set<Text>) {
  for name in listed {
    if not items.has(name) {
      fail Mistake { message: "\"{owner}\" lists \"{name}\", which isn't one of the items" }
    }
  }
}

// An error's own text is meant for a log, and leaves out the names of items and villas.
pub fn json_mistake(text: Str, error: json.Error) -> Mistake {
  message = if error.path.is_empty() { "{error.reason}" } else { "{error.path}: {error.reason}" }
  at = error.offset else return Mistake { message }
  line = "line {scan.position(text, at).line}"
  Mistake { message: if message.contains(line) { message } else { "{line}: {message}" } }
}
