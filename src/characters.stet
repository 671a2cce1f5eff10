// Which characters a person can't see, or can't tell apart, in a code or a name.
import unicode

pub fn is_invisible(character: Char) -> Bool {
  character.is_space() or character.is_unsafe_to_print() or unicode.is_default_ignorable(character)
}
