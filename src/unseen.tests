// Every space, control character and invisible one, from Unicode's own lists.
import unicode

pub fn characters() -> List<Char> {
  var found = List<Char>()
  for listed in [
    unicode.property_ranges("White_Space"),
    unicode.property_ranges("Default_Ignorable_Code_Point"),
    unicode.category_ranges("Cc"),
  ] {
    for range in (listed else panic("Unicode has this list")).chunks(2) {
      for number in range[0]..=range[1] {
        found.push(Char.of(u32(number)) else panic("it's a character"))
      }
    }
  }

  found
}
