// Estimates how much room text takes. An SVG's reader chooses the font, so the widths are generous
// ones for bold Helvetica and Arial.
import unicode
import unicode/wrapping

// In hundredths of the font's size.
fn char_width(letter: Char) -> Int {
  match letter {
    ' ' | '.' | ',' | '\'' | 'i' | 'j' | 'l' | 'I' | '/' | '|' => 28
    'f' | 't' | 'r' | '(' | ')' | '-' | ':' | ';' | '!' => 39
    '0'..='9' | 'a' | 'c' | 'e' | 'k' | 's' | 'v' | 'x' | 'y' | 'z' => 56
    'm' | 'w' | 'M' | 'W' | '%' | '@' => 98
    'a'..='z' | '×' | '÷' | '≈' | '·' => 62
    '!'..='~' => 78
    else => [0, 90, 125][unicode.char_width(letter)]
  }
}

pub fn width(text: Str, font_size: Int) -> Int {
  (text.char_list().sum(char_width) * font_size).ceil_div(100)
}

// Breaks text into lines at its spaces. A word that's wider than `room` stays whole.
pub fn wrap(text: Str, font_size: Int, room: Int) -> List<Text> {
  if text.is_empty() { return [] }
  wrapping.at_spaces(text, F64(room), word => F64(width(word, font_size)))
}

expect width("Weld", 100) == 244 and width("溶接", 100) == 250 and width("e\u{301}", 100) == 56
expect wrap("Cut and bend tubes", 10, 70) == ["Cut and bend", "tubes"]
expect wrap("Electrogalvanizing", 10, 20) == ["Electrogalvanizing"]
