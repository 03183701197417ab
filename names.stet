// Spots names that were probably meant to be the same, though `unicode.name_key` tells them apart.
import unicode

// Two names have the same likeness if they differ only in case, spacing and invisible characters.
// A Turkish writer pairs I with ı and İ with i, so all four count as one letter. That makes a few
// different names alike, so a likeness is a reason to refuse two names, and never to merge them.
pub fn likeness(name: Str) -> Text {
  var visible = ""
  for char in unicode.name_key(name).chars {
    if not unicode.is_default_ignorable(char) { visible.push_char(char) }
  }

  undotted = visible.replace("ı", "i").replace("i\u{307}", "i")
  unicode.words(unicode.name_key(undotted)).join(" ")
}
