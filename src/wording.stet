// A question's text quotes an earlier answer by that question's key in braces, as in
// "How long did you spend at {place}?". Braces have no other use.

pub type Piece = words(Text) | quote(Text)

// Returns none if a brace isn't one of a pair.
pub fn parse(text: Str) -> List<Piece>? {
  var pieces = List<Piece>(), rest = text
  loop {
    (words, after_brace) = rest.cut('{')
    if words.has('}') { return none }
    if not words.is_empty() { pieces.push(:words(words)) }
    (key, after_quote) = (after_brace else return pieces).cut('}')
    if key.has('{') { return none }
    pieces.push(:quote(key))
    rest = try after_quote
  }
}

expect parse("Any more?") == [:words("Any more?")]
expect parse(`{who} at {place}?`) == [:quote("who"), :words(" at "), :quote("place"), :words("?")]
expect parse(`at {place`) is none
expect parse(`at place}`) is none
expect parse(`at {{place}}`) is none
