// Text that's pasted from a web page or a word processor can look like a name and not equal it.
import unicode

// Returns the text without any spaces or invisible characters at its ends.
pub fn trim(text: Str) -> Str {
  unicode.trim_where(text, letter => letter.is_space() or is_invisible(letter))
}

// Returns the one spelling for texts that look alike. It has nothing invisible, single spaces,
// plain hyphens, and one form for each letter and digit. It keeps their case.
pub fn plain(text: Str) -> Text {
  var visible = ""
  for letter in unicode.nfkd(text).chars {
    if not is_invisible(letter) {
      visible.push_char(if is_dash(letter) { '-' } else { letter })
    }
  }

  unicode.nfc(unicode.words(visible).join(" "))
}

fn is_invisible(letter: Char) -> Bool {
  unicode.is_default_ignorable(letter) or (letter.is_unsafe_to_print() and not letter.is_space())
}

fn is_dash(letter: Char) -> Bool {
  minus_sign = '\u{2212}'
  letter == minus_sign or unicode.category(letter) is :dash_punctuation
}

expect trim("\u{200b} a\u{200b}b \u{0}") == "a\u{200b}b"
expect plain("\u{ff11}0\u{2011}e\u{200b}\u{301}\t \u{a0}X\u{0}") == "10-é X"
