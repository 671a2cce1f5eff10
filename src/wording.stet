// A question's text quotes an earlier answer by that question's key in braces, as in
// "How long did you spend at {place}?". Braces have no other use.
part proofs/wording

pub type Piece = words(Text) | quote(Text)

// Returns none if a brace isn't one of a pair.
pub fn parse(text: Str) -> List<Piece>? {
  claim (result is not none) == has_paired_braces(text)
  claim if result is some(pieces) { are_pieces_of(pieces, text) }

  // It finds each quote that the text has, and no other.
  claim if result is some(pieces) {
    every key: Text {
      if has_no_braces(key) { has_quote(pieces, key) == quotes(text, key) }
    }
  }

  var pieces = List<Piece>(), rest = text
  loop {
    invariant every piece in pieces { is_plain(piece) }
    invariant spelled(pieces) + rest == text
    invariant has_paired_braces(text) == has_paired_braces(rest)

    proof first_pair_decides(rest)
    (words, after_brace) = rest.cut('{')
    if words.has('}') { return none }
    if not words.is_empty() { pieces.push(:words(words)) }
    (key, after_quote) = (after_brace else return pieces).cut('}')
    if key.has('{') { return none }
    pieces.push(:quote(key))
    rest = try after_quote
  }
}

expect parse("Any more?") == [:words("Any more?")]
expect parse(`{who} at {place}?`) == [:quote("who"), :words(" at "), :quote("place"), :words("?")]
expect parse(`at {place`) is none
expect parse(`at place}`) is none
expect parse(`at {{place}}`) is none

// ## The terms that claims use

// The text has this key in braces.
pub spec fn quotes(text: [u8], key: [u8]) -> Bool {
  any at in 0..text.size { appears_at(text, ['{'] + key + ['}'], at) }
}

pub spec fn has_no_braces(text: [u8]) -> Bool {
  every byte in text { byte != '{' and byte != '}' }
}

// Its braces alone read "{}{}…{}".
pub spec fn has_paired_braces(text: [u8]) -> Bool { are_pairs(braces_of(text)) }

spec fn braces_of(text: [u8]) -> [u8] { text.filter(byte => byte == '{' or byte == '}') }

spec fn are_pairs(braces: [u8]) -> Bool {
  braces.size == 0
    or (braces.size >= 2 and braces[0] == '{' and braces[1] == '}' and are_pairs(braces[2..]))
}

pub spec fn are_pieces_of(pieces: [Piece], text: [u8]) -> Bool {
  spelled(pieces) == text and every piece in pieces { is_plain(piece) }
}

pub spec fn has_quote(pieces: [Piece], key: [u8]) -> Bool {
  any piece in pieces { piece is :quote(found) and found == key }
}

spec fn is_plain(piece: Piece) -> Bool {
  match piece {
    :words(words) => has_no_braces(words)
    :quote(key) => has_no_braces(key)
  }
}

spec fn spelling(piece: Piece) -> [u8] {
  match piece {
    :words(words) => words
    :quote(key) => ['{'] + key + ['}']
  }
}

spec fn spelled(pieces: [Piece]) -> [u8] {
  last = pieces.last() else return []
  spelled(pieces[..pieces.size - 1]) + spelling(last)
}
