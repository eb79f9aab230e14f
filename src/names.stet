// What makes two names the same. `as_seen` drops what can't be seen, and `Name.of` then ignores
// capitals and the differences between keyboards. Any other difference makes another name.

import unicode

// Two names with the same key mean the same person or room.
pub data Name { key: Text, shown: Text }

// `shown` has been through `as_seen`, as every cell of a row has.
pub fn Name.of(shown: Str) -> Name { Name { key: name_key(shown), shown } }

// Returns what a person sees in a cell: its words, with one plain space between them. Pasted text
// brings other spaces and invisible marks, which mustn't make one name into two.
pub fn as_seen(cell: Str) -> Text {
  var seen = "", is_after_space = false
  for character in cell.chars {
    if character.is_space() {
      is_after_space = true
    } else if not is_invisible(character) {
      if is_after_space and not seen.is_empty() { seen.push(' ') }
      seen.push_char(character)
      is_after_space = false
    }
  }

  seen
}

fn is_invisible(character: Char) -> Bool {
  character.is_unsafe_to_print() or unicode.is_default_ignorable(character)
}

const apostrophes = "`\u{b4}\u{2bb}\u{2bc}\u{2018}\u{2019}\u{2032}\u{ff07}".char_list()

// Keyboards differ in their apostrophes and hyphens, and in which i goes with which capital.
fn name_key(name: Str) -> Text {
  var plain = ""
  for character in name.chars {
    plain.push_char(match character {
      'ı' => 'i'
      _ if apostrophes.has(character) => '\''
      _ if unicode.category(character) is :dash_punctuation => '-'
      else => character
    })
  }

  unicode.name_key(plain).replace("i\u{307}", "i")  // That's what İ turns into.
}
