// Which shades match, so that a dye lot can fill an order.
import unicode

// Two shades match if they have the same key. Turkish pairs İ with i and I with ı, so all four are
// one letter, and the dot above an i isn't an accent.
pub fn shade_key(shade: Str) -> Text {
  var key = "", letter = ' '
  for c in unicode.nfd(unicode.name_key(shade)).replace("ı", "i").chars {
    if unicode.mark_category(c) is none { letter = c }
    if letter != 'i' or c != '\u{307}' { key.push_char(c) }
  }

  unicode.words(key).join("")
}

expect shade_key(each(" ROSÉ  pâle", "rosé\u{a0}PÂLE\t", "Rose\u{301}pâle"))
  == shade_key("Rosé pâle")

expect shade_key(each("Rosé", "Rose 2", "Ros")) != shade_key("Rose")
