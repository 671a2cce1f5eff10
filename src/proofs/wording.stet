part of wording

proof fn first_pair_decides(text: [u8]) {
  claim has_paired_braces(text) == match text.cut('{') {
    (words, none) => not words.has('}')
    (words, some(inside)) => not words.has('}') and match inside.cut('}') {
      (_, none) => false
      (key, some(rest)) => not key.has('{') and has_paired_braces(rest)
    }
  }

  (words, after) = text.cut('{')
  first_brace(words, '}')
  if after is some(inside) {
    braces_around(words, '{', inside)
    (key, later) = inside.cut('}')
    first_brace(key, '{')
    if later is some(rest) { prove inside == key + ['}'] + rest }
  }
}

proof fn first_brace(text: [u8], brace: u8) {
  require brace == '{' or brace == '}'
  require every byte in text { byte == brace or (byte != '{' and byte != '}') }
  claim if text.has(brace) { braces_of(text).first() == brace } else { braces_of(text).size == 0 }
}

proof fn braces_around(before: [u8], brace: u8, after: [u8]) {
  require brace == '{' or brace == '}'
  claim braces_of(before + [brace] + after) == braces_of(before) + [brace] + braces_of(after)
}

// The pieces have each quote that the text has, and no other.
proof fn finds_every_quote(pieces: [Piece], text: [u8], key: [u8]) {
  require are_pieces_of(pieces, text) and has_no_braces(key)

  about are_pieces_of(pieces, text), has_quote(pieces, key)
  claim quotes(text, key) == has_quote(pieces, key)

  decreases pieces.size

  if pieces.last() is some(last) {
    earlier = pieces[..pieces.size - 1]
    finds_every_quote(earlier, spelled(earlier), key)
    one_more_piece(spelled(earlier), last, key)
  }
}

spec fn is_closed(text: [u8]) -> Bool {
  every at in 0..text.size {
    if text[at] == '{' {
      any later in at..text.size { text[later] == '}' }
    }
  }
}

proof fn one_more_piece(text: [u8], piece: Piece, key: [u8]) {
  require is_closed(text) and is_plain(piece) and has_no_braces(key)
  claim quotes(text + spelling(piece), key)
    == (quotes(text, key) or (piece is :quote(found) and found == key))

  (whole, sought) = (text + spelling(piece), ['{'] + key + ['}'])

  // A quote can't straddle the join, since each brace before it has been closed.
  prove every at in 0..text.size {
    appears_at(whole, sought, at) == appears_at(text, sought, at)
  }

  prove every at in text.size..whole.size {
    appears_at(whole, sought, at) == (at == text.size and piece is :quote(found) and found == key)
  }
}
