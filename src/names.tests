// Tests that one name is the same however it's typed, and that rooms or people whose names really
// differ are never counted as one. The names go in as the text of the files, so a difference that's
// kept or lost anywhere in the reading is noticed.

import ./fixtures { Rows }

fn key_of(name: Str) -> Text {
  Rows { attendance: "2027-01-05,{name},Red,8:00,9:00" }.records().attendance[0].entry.person.key
}

test "no capital makes a different name, and nor does any kind of dash" {
  for code in 0..0x11_0000 {
    character = Char.of(u32(code)) else continue
    for cased in [unicode.upper_char(character), unicode.lower_char(character)] {
      if cased != character { expect key_of("a{cased}") == key_of("a{character}") }
    }

    if unicode.category(character) is :dash_punctuation {
      expect key_of("Jo{character}Ann") == key_of("Jo-Ann")
    }
  }
}

expect key_of("Strauß") == key_of("STRAUSS")

// A mark may be typed apart from its letter.
expect key_of("Jose\u{301}") == key_of("JOSÉ")
expect key_of("ELI\u{307}F") == key_of("ELİF")
expect key_of("eli\u{307}f") == key_of("ELİF")

test "nor does anything that's typed for an apostrophe" {
  mark = each("`", "\u{b4}", "\u{2bb}", "\u{2bc}", "\u{2018}", "\u{2019}", "\u{2032}", "\u{ff07}")
  expect key_of("O{mark}Neil") == key_of("O'Neil")
}

test "names that are spelled differently stay apart" {
  names = ["Jose", "José", "Josie", "Jo se", "Jo-se", "Jo'se", "Jose 2", "Işık", "Isik", "李", "王"]
  expect Set.of(names.map(name => key_of(name))).size == names.size
}

fn rows_for(names: [Text], row: fn(Str) -> Text) -> Text {
  names.map(name => row("\"{name.replace("\"", "\"\"")}\"")).join("\n")
}

fn expect_own_keys(names: [Name]) {
  var owners = Map<Text, Text>()
  for name in names {
    expect owners.get(name.key) is none
    owners[name.key] = name.shown
  }
}

// Gives each name to a child, an adult and a room, in every file.
fn expect_all_apart(names: [Text]) {
  stays = rows_for(names, name => "2027-01-05,{name},{name},8:00,9:00")
  rows = Rows {
    children: rows_for(names, name => "{name},2026-06-01"),
    attendance: stays,
    staff: stays,
    breaks: rows_for(names, name => "2027-01-05,{name},8:00,9:00"),
  }

  records = rows.records()
  for visits in [records.attendance, records.shifts] {
    expect_own_keys(visits.map(visit => visit.entry.person))
    expect_own_keys(visits.map(visit => visit.room))
  }

  expect_own_keys(records.breaks.map(entry => entry.person))
  expect records.births.size == names.size
}

test "one letter tells two names apart, wherever it is and however long they are" {
  var names = List<Text>()
  for size in 1..=300 {
    names.push("a".repeat(size))
    names.push("a".repeat(size - 1) + "b" + "a".repeat(300 - size))
  }

  long = "a".repeat(40_000)
  expect_all_apart(
    names + [
      "x{long}{long}",
      "y{long}{long}",
      "{long}x{long}",
      "{long}y{long}",
      "{long}{long}x",
      "{long}{long}y",
    ]
  )
}

// What names are made of, and what code that tidied them might leave out.
const pieces: List<Text> = [
  "jo", "ann", "a", "s", "é", "the", "room", "ms", "jr", "ii", "0", "1", "2",
  "(", ")", "[", "]", ",", ".", "-", "'", "\"", "/", "&", "#", ":",
]

test "so does any word or mark, its place, how often it comes, and a space before it" {
  var names = Set.of(pieces), longest = copy pieces
  for _ in 0..2 {
    longest =
      longest.flat_map(name => pieces.flat_map(piece => ["{name}{piece}", "{name} {piece}"]))
    names.extend(longest)
  }

  expect_all_apart(names.keys())
}

test "so does any text that's added to a name" (before: Text, added: Text, after: Text) {
  // Spaces and invisible characters alone make no difference.
  extra = if added.bytes.any(byte => '!' <= byte <= '~') { added } else { "{added}x" }
  name = "{before}Jo{after}"
  gap = each("", " ")
  for longer in ["{extra}{gap}{name}", "{name}{gap}{extra}", "{before}J{gap}{extra}{gap}o{after}"] {
    // A line break reads as a space, but with a date and commas it's refused as two joined rows.
    expect_all_apart([name, longer].map(text => text.replace("\n", " ")))
  }
}

// The first tests above and typing.tests have the characters that are ignored, or stand for a plain
// one.
fn is_its_own_character(character: Char) -> Bool {
  unicode.category(character) is not :unassigned | :private_use | :control | :dash_punctuation
    and not character.is_space()
    and not unicode.is_default_ignorable(character)
    and character is not '`' | '´' | 'ʻ' | 'ʼ' | '‘' | '’' | '′' | '＇' | 'İ'
}

test "so does any character, apart from its capital and how its accent is typed" {
  (before, after) = each(("", "Jo"), ("J", "o"), ("Jo", ""))
  var names = Map<Text, Text>()
  for code in 0..0x11_0000 {
    character = Char.of(u32(code)) else continue
    if is_its_own_character(character) {
      name = "{before}{character}{after}"
      names[unicode.nfd(unicode.upper(unicode.lower(name)))] = name
    }
  }

  rooms = names.values() + ["Jo", "{before}-{after}", "J o"]
  stays = rows_for(rooms, room => "2027-01-05,Ava,{room},8:00,9:00")
  expect_own_keys(Rows { attendance: stays }.records().attendance.map(visit => visit.room))
}
