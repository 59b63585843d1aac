// A plain model of numbered names, which calls none of the package's code.

// A number has the character 0, and its digits with no leading zeros. So tokens are in the order
// of their fields, and a name's in the order of its list.
pub data Token { char: Char, length: Int = 0, digits: Text = "" }

Token is Ordered

pub fn tokens_of(text: Str) -> List<Token> {
  var tokens = List<Token>()
  for char in text.chars {
    if char is not '0'..='9' {
      tokens.push(Token { char })
      continue
    }

    if tokens.last()?.char != '0' { tokens.push(Token { char: '0' }) }
    edit number = tokens[tokens.size - 1]
    if number.digits == "0" { number.digits.clear() }
    number.digits.push_char(char)
    number.length = number.digits.size
  }

  tokens
}

pub fn text_of(tokens: [Token]) -> Text {
  tokens.map(token => if token.char == '0' { copy token.digits } else { "{token.char}" }).join("")
}
