// Every space, control character and invisible one, from Unicode's own lists.
fn invisible_characters() -> List<Char> {
  var found = List<Char>()
  for listed in [
    unicode.property_ranges("White_Space"),
    unicode.property_ranges("Default_Ignorable_Code_Point"),
    unicode.category_ranges("Cc"),
  ] {
    for range in (listed else panic("Unicode has this list")).chunks(2) {
      for number in range[0]..=range[1] {
        found.push(Char.of(u32(number)) else panic("it's a character"))
      }
    }
  }

  found
}

fn is_code(text: Str) -> Bool { RespondentCode.of(text) is not none }

test "no space, control character or invisible one can begin or end a code" {
  for character in invisible_characters() {
    expect not is_code("R1{character}") and not is_code("{character}R1")
  }
}

test "of those, only an ordinary space can be inside a code, and only one at a time" {
  for character in invisible_characters() {
    expect is_code("R{character}1") == (character == ' ')
    expect not is_code("R {character}1") and not is_code("R{character} 1")
  }
}

test "a code may be in any script, and have single spaces inside it" {
  expect is_code(each("7", "case 17", "#17.", "Jose\u{301}", "山田 太郎", "ع ر", "a b c"))
  expect not is_code(each("山田\u{3000}太郎", "ع\u{200c}ر"))
}

fn is_name(text: Str) -> Bool { AccountName.of(text) is not none }

test "a name needs one character that can be seen, whatever else it has" {
  for character in invisible_characters() {
    expect not is_name("{character}") and not is_name(" {character}{character}\n")
    expect is_name("{character}A{character}")
  }
}
