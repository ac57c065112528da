// A color as a browser's color picker writes it, such as "#b76e79".
pub type Color = Text where channels(it) is not none, "Pick a color."

// The red, green and blue in a color, from 0 to 255.
pub fn channels(color: Str) -> (Int, Int, Int)? {
  digits = try color.strip_prefix("#")
  if digits.size != 6 { return none }
  number = Int(try digits.parse_digits(16))
  (number / 65_536, number / 256 % 256, number % 256)
}

expect channels("#b76e09") == some((183, 110, 9))
expect channels(each("", "red", "#fff", "#12345g", "#-12345")) is none
