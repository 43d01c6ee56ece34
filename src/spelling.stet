// Names are compared exactly, so "RB 867515" and "rb867515" would be two varieties, and one could
// advance in spite of the other's disease scores. This finds such names, so that they're refused.
import unicode

// Names have the same key if they differ only in case, in spaces, in how an accent or a dash was
// typed, or in characters that can't be seen, which come along with pasted text.
pub fn key(name: Str) -> Text {
  claim never panics

  var squeezed = ""
  for letter in name.chars {
    if is_invisible(letter) { continue }
    squeezed.push_char(if is_dash(letter) { '-' } else { letter })
  }

  // This comes last, since a character that's dropped may have come between a letter and its
  // accent.
  unicode.name_key(squeezed)
}

fn is_invisible(letter: Char) -> Bool {
  letter.is_space()
    or unicode.is_default_ignorable(letter)
    or unicode.category(letter) is :control | :format
}

// Unicode files the swung dash and the minus signs under other categories.
fn is_dash(letter: Char) -> Bool {
  unicode.category(letter) is :dash_punctuation
    or letter is '\u{2053}' | '\u{207b}' | '\u{208b}' | '\u{2212}'
}

// Returns the first two names that have the same key, the earlier one first.
pub fn find_alike(names: [Text]) -> (Text, Text)? {
  claim if result is none { names.all_distinct(name => name) }

  var seen = Map<Text, Text>()
  for at, name in names {
    invariant every i in 0..at { seen.has(key(names[i])) }

    if seen.get(key(name)) is some(earlier) { return (earlier, name) }
    seen[key(name)] = name
  }

  none
}

expect find_alike(["RB 867515", "CTC4", "rb867515"]) == ("RB 867515", "rb867515")
expect find_alike(["Ja\u{fa}", "Jau\u{301}"]) is not none
expect find_alike(["C21-014", "C21\u{2013}014"]) is not none
expect find_alike(["C21\u{2011}014", "C21\u{2212}014"]) is not none
expect find_alike(["1-11", "11-1"]) is none
