import colors

// A color as a browser's color picker writes it, such as "#b76e79".
pub type Color = Text where is_hex_color(it), "Pick a color."

fn is_hex_color(text: Str) -> Bool {
  text.size == 7 and text.starts_with("#") and colors.parse(text) is not none
}

// The same color, as a style takes it.
pub fn paint(color: Color) -> colors.Color {
  colors.parse(color) else panic("its type says it parses")
}

expect paint("#b76e09") == colors.rgb(183, 110, 9)
expect Color.of(each("", "red", "#fff", "#12345g", "#-12345")) is none
