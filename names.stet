// How the names of people, groups and activities are kept, and which different ones were probably
// meant to be the same.
import unicode

// Returns a name trimmed and in lower case, with each accent written one way, and never respelled.
pub fn tidied(name: Str) -> Text {
  lower = unicode.lower(unicode.trim(name))
  if unicode.nfc(lower) == lower { return lower }

  var done = "", run = ""
  for char in lower.chars {
    if is_respelled_by_nfc(char) {
      done.add(unicode.nfc(run))
      done.push_char(char)
      run.clear()
    } else {
      run.push_char(char)
    }
  }

  done + unicode.nfc(run)
}

// Besides joining accents to letters, NFC swaps a few characters for others, such as the older
// forms of kanji that are used in surnames.
fn is_respelled_by_nfc(char: Char) -> Bool {
  apart = unicode.nfd("{char}")
  apart != "{char}" and apart.char_count() == 1 and unicode.category(char) != :nonspacing_mark
}

pub spec fn are_alike(a: Text, b: Text) -> Bool { a != b and likeness(a) == likeness(b) }

// Two names have the same likeness if they differ only in case, in what can't be seen, and in what
// `unicode.name_key` respells, such as ß and ss. A Turkish writer pairs I with ı and İ with i, so
// all four count as one letter. That makes a few different names alike, so a likeness is a reason
// to refuse two names, and never to merge them.
pub fn likeness(name: Str) -> Text {
  var visible = ""
  for char in name.chars {
    if is_visible(char) { visible.push_char(char) }
  }

  unicode.name_key(unicode.name_key(visible).replace("ı", "i").replace("i\u{307}", "i"))
}

fn is_visible(char: Char) -> Bool {
  not (char.is_space() or unicode.is_default_ignorable(char) or unicode.category(char) == :control)
}
