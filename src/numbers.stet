// Keeps permit numbers that look the same out of the register.
import unicode

// Whether a number has only letters from A to Z, which may be accented, and the digits, spaces and
// punctuation of a plain keyboard. No list of look-alikes is complete, so a new number has to be
// made of these.
pub fn is_plain(number: Str) -> Bool {
  unicode.nfc(number).chars.all(c => c is ' '..='~' or is_accented_letter(c))
}

fn is_accented_letter(c: Char) -> Bool {
  unicode.nfd("{c}").bytes.first() is some('a'..='z' | 'A'..='Z')
}

// Numbers that look the same have the same look. It leaves out case and extra spaces, which a page
// doesn't show. For numbers that were saved before they had to be plain, it also leaves out
// invisible characters, and the differences between dashes and between forms of a letter.
pub fn look_of(number: Str) -> Text {
  var visible = ""
  for c in unicode.nfkc(number).chars {
    if unicode.is_default_ignorable(c) { continue }
    is_dash = unicode.category(c) is :dash_punctuation or c == '\u{2212}'
    visible.push_char(if is_dash { '-' } else { c })
  }

  unicode.name_key(unicode.words(visible).join(" "))
}
