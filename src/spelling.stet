// Names are compared exactly, so "RB 867515" and "rb867515" would be two varieties, and one could
// advance in spite of the other's disease scores. This finds such names, so that they're refused.
import unicode

// Names have the same key if they differ only in case, in spaces, in how an accent or a dash was
// typed, or in characters that can't be seen, which come along with pasted text.
pub fn key(name: Str) -> Text {
  var squeezed = ""
  for letter in unicode.name_key(name).chars {
    if letter.is_space() or unicode.is_default_ignorable(letter) { continue }
    is_dash = letter is '\u{2010}'..='\u{2015}' | '\u{2212}'
    squeezed.push_char(if is_dash { '-' } else { letter })
  }

  squeezed
}

// Returns the first two names that have the same key, the earlier one first.
pub fn find_alike(names: [Text]) -> (Text, Text)? {
  claim if result is none { names.all_distinct(name => name) }

  var seen = Map<Text, Text>()
  for at, name in names {
    invariant every i in 0..at { seen.has(key(names[i])) }

    if seen.get(key(name)) is some(earlier) { return (earlier, name) }
    seen[key(name)] = name
  }

  none
}

expect find_alike(["RB 867515", "CTC4", "rb867515"]) == ("RB 867515", "rb867515")
expect find_alike(["Ja\u{fa}", "Jau\u{301}"]) is not none
expect find_alike(["C21-014", "C21\u{2013}014"]) is not none
expect find_alike(["C21\u{2011}014", "C21\u{2212}014"]) is not none
expect find_alike(["1-11", "11-1"]) is none
