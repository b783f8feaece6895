// The rules for a cell of hookups, which are the same in both files.
import unicode
import ./letters { count_letters_and_digits, stands_in }

// Each word is taken for a hookup, so "no sewer" would be read as having one.
pub type HookupCell = Text where not has_denial(it), "can't say what's missing, so leave that out"

const hookup_separators = ascii_set(" \t\r\n,;")

const denying_words: List<Text> = ["no", "not", "none", "without", "w/o"]

// A word that's alone in its cell, such as "none", has nothing to deny.
fn has_denial(cell: Str) -> Bool {
  text = unicode.lower_simple(unicode.nfc(cell))
  denying_words.any(word => {
    stands_in(text, word) and count_letters_and_digits(text) > count_letters_and_digits(word)
  })
}

pub fn hookups_in(cell: Str) -> List<Text> {
  // Every word but "none" is a hookup, and none is made up.
  claim every word in cell.split_in(hookup_separators) {
    name = unicode.name_key(word)
    name == "" or name == "none" or result.has(name)
  }

  claim every name in result {
    name != ""
      and name != "none"
      and any word in cell.split_in(hookup_separators) { unicode.name_key(word) == name }
  }

  words = cell.split_in(hookup_separators).map(word => unicode.name_key(word))
  Set.of(words.filter(word => word != "" and word != "none")).into_list()
}
