// Every character with a Unicode property, so that these tests don't rest on a list of our own.
fn characters(property: Str) -> List<Char> {
  ranges = unicode.property_ranges(property) else panic("Unicode has this property")
  var all = List<Char>()
  for at in 0..ranges.size by 2 {
    for code in ranges[at]..=ranges[at + 1] {
      all.push(Char.of(u32(code)) else panic("it isn't a surrogate"))
    }
  }

  all
}

test "nothing that's invisible changes a name, wherever it's typed" {
  property = each("White_Space", "Cc", "Cf", "Default_Ignorable_Code_Point")
  (front, back) = each(("", "Jaú-1"), ("Ja", "ú-1"), ("Jau", "\u{301}-1"), ("Jaú-1", ""))
  expect characters(property).filter(one => key("{front}{one}{back}") != key("Jaú-1")) == []
}

test "every kind of dash is the same" {
  expect characters("Dash").filter(dash => key("C21{dash}014") != key("C21-014")) == []
}

test "every letter and digit makes another name" {
  visible = characters(each("Latin", "Nd"))
  expect visible.filter(one => key("C21{one}") == key("C21")) == []
}
