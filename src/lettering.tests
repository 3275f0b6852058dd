import ./picture

test "no letter is wider in bold Helvetica than its estimate" {
  for letter in List.filled_by(95, at => Char(u8(32 + at))) + "×÷≈·".char_list() {
    expect width("{letter}", 1000) >= picture.letter_width(letter)
  }
}
