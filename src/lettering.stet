// Allows room for the sheet's text, in pixels. The viewer chooses the font, so this goes by DejaVu
// Sans, which is wider than most. No letter of it needs more than its allowance.

// The sheet's font sizes. A heading is also bold.
pub const text_size = 12
pub const heading_size = 15

// Bold letters are allowed this percentage of the others' width.
const bold_percent = 120

// The font size that `letter_width` is for.
const measured_size = 12

table letter_width(letter: Char) -> Size {
  ' ' or ',' or '.' or ':' or '-' or '(' or ')' => 5
  'f' or 'i' or 'j' or 'l' or 'r' or 't' => 5
  'm' or 'w'                             => 12
  'a'..='z' or '0'..='9'                 => 8
  ' '..='~'                              => 12
  else                                   => 24
}

fn width_at(text: Str, size: Int, percent: Int) -> Int {
  var total = 0
  for letter in text.chars { total += letter_width(letter) }
  (total * size * percent).ceil_div(measured_size * 100)
}

pub fn width(text: Str) -> Int { width_at(text, text_size, 100) }

pub fn heading_width(text: Str) -> Int { width_at(text, heading_size, bold_percent) }

expect width("Wait, 1 µm") == 12 + 8 + 5 + 5 + 5 + 5 + 8 + 5 + 24 + 12
expect heading_width("log") == 32
