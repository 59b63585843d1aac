// A plain model of numbered names, which calls none of the package's code.

// A number has the character 0, and its digits with no leading zeros. So pieces are in the order
// of their fields, and a name's in the order of its list.
pub data Piece { char: Char, length: Int = 0, digits: Text = "" }

Piece is Ordered

pub fn pieces_of(text: Str) -> List<Piece> {
  var pieces = List<Piece>()
  for char in text.chars {
    if char is not '0'..='9' {
      pieces.push(Piece { char })
      continue
    }

    if pieces.last()?.char != '0' { pieces.push(Piece { char: '0' }) }
    edit number = pieces[pieces.size - 1]
    if number.digits == "0" { number.digits.clear() }
    number.digits.push_char(char)
    number.length = number.digits.size
  }

  pieces
}

pub fn text_of(pieces: [Piece]) -> Text {
  pieces.map(piece => if piece.char == '0' { copy piece.digits } else { "{piece.char}" }).join("")
}
