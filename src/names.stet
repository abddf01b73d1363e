// When two spellings are the same name.
import unicode

// Names have the same key if they differ only in case, in how an accent was typed, or in which of
// I, ı, İ and i they have. Turkish pairs those four one way, and other languages another.
pub fn key(name: Str) -> Text {
  folded = unicode.name_key(name)
  if folded.is_ascii() { return folded }

  // İ has become an i with a separate dot above, which may come after another accent.
  var plain = "", is_on_i = false
  for char in unicode.nfd(folded).chars {
    if unicode.category(char) is not :nonspacing_mark { is_on_i = char is 'i' | 'ı' }
    if is_on_i and char == '\u{307}' { continue }
    plain.push_char(if char == 'ı' { 'i' } else { char })
  }

  unicode.nfc(plain)
}
