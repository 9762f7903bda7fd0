// Allows room for the sheet's text, in pixels. The viewer chooses the font, so this goes by DejaVu
// Sans, which is wider than most. No letter of it needs more than its allowance.

// Text is 12 pixels high.
table letter_width(letter: Char) -> Size {
  ' ' or ',' or '.' or ':' or '-' or '(' or ')' => 5
  'f' or 'i' or 'j' or 'l' or 'r' or 't' => 5
  'm' or 'w'                             => 12
  'a'..='z' or '0'..='9'                 => 8
  ' '..='~'                              => 12
  else                                   => 24
}

pub fn width(text: Str) -> Int {
  var total = 0
  for letter in text.chars { total += letter_width(letter) }
  total
}

// A heading is bold, and 15 pixels high.
pub fn heading_width(text: Str) -> Int { (3 * width(text)).ceil_div(2) }

expect width("Wait, 1 µm") == 12 + 8 + 5 + 5 + 5 + 5 + 8 + 5 + 24 + 12
expect heading_width("log") == 32
