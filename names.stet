// Spots names that were probably meant to be the same, though `unicode.name_key` tells them apart.
import unicode

pub spec fn are_alike(a: Text, b: Text) -> Bool { a != b and likeness(a) == likeness(b) }

// Two names have the same likeness if they differ only in case and in what can't be seen.
// A Turkish writer pairs I with ı and İ with i, so all four count as one letter. That makes a few
// different names alike, so a likeness is a reason to refuse two names, and never to merge them.
pub fn likeness(name: Str) -> Text {
  var visible = ""
  for char in name.chars {
    if is_visible(char) { visible.push_char(char) }
  }

  unicode.name_key(unicode.name_key(visible).replace("ı", "i").replace("i\u{307}", "i"))
}

fn is_visible(char: Char) -> Bool {
  not (char.is_space() or unicode.is_default_ignorable(char) or unicode.category(char) == :control)
}
