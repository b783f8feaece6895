// Looks at the letters of text that people typed, in any alphabet.
import unicode

// An accent that's a character of its own belongs to the letter before it.
pub fn is_accent(c: Char) -> Bool {
  unicode.category(c) is :nonspacing_mark | :spacing_mark | :enclosing_mark
}

// Returns true if the word is in the text with no letter directly before or after it, as "no" is in
// "no-pets" and "power/no", but not in "volcano".
pub fn stands_in(text: Str, word: Str) -> Bool {
  var follows_letter = false
  for (at, c) in unicode.char_indices(text) {
    if not follows_letter and text[at..].strip_prefix(word) is some(rest) {
      if not (rest.chars.first() is some(next) and unicode.is_letter(next)) { return true }
    }

    if not is_accent(c) { follows_letter = unicode.is_letter(c) }
  }

  false
}

pub fn count_letters_and_digits(text: Str) -> Int {
  text.char_list().count(c => unicode.is_letter(c) or unicode.is_digit(c))
}
