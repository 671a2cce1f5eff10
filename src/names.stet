// What a respondent's code and an account's name may be.
import unicode

const max_characters = 100

// The survey's own code for a person, such as a case number. A stray space would make a second one.
pub type RespondentCode = Text
  where is_saved_code(it) and it.split(' ').all(is_visible_word),
    "must be 1 to 100 visible characters, with only single ordinary spaces between them"

// Older builds saved codes that RespondentCode refuses, and those still have to be found.
pub type SavedCode = Text
  where is_saved_code(it), "must be 1 to 100 printable characters, with no space around them"

pub type AccountName = Text
  where it.char_count() <= max_characters and not it.chars.all(is_invisible),
    "must be 1 to 100 characters, and not just spaces or invisible ones"

// This has to accept every code that any build has saved, so never narrow it.
fn is_saved_code(text: Str) -> Bool {
  not text.is_blank()
    and text == text.trim()
    and text.char_count() <= max_characters
    and text.bytes.all(byte => byte >= ' ' or byte == '\n')
}

fn is_visible_word(word: Str) -> Bool { not word.is_empty() and not word.chars.any(is_invisible) }

// A person can't see these, or can't tell them apart.
fn is_invisible(character: Char) -> Bool {
  character.is_space() or character.is_unsafe_to_print() or unicode.is_default_ignorable(character)
}
