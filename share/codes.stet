// The codes that are written on a bundle's ticket. Each has just one spelling, since pieces that
// were filed under two spellings would never be matched.

pub type LotCode = Text
  where is_lot_code(it), "Use up to 16 letters, digits and hyphens, such as R-2041."

fn is_lot_code(text: Str) -> Bool {
  1 <= text.size <= 16 and text.bytes.all(c => c is 'A'..='Z' | '0'..='9' | '-')
}

pub fn read_lot_code(typed: Str) -> LotCode? { LotCode.of(tidied(typed)) }

fn tidied(typed: Str) -> Text { typed.trim().replace(" ", "").upper_ascii() }

expect read_lot_code(" r-20 41") == "R-2041"
expect read_lot_code(each("", " ", "R/2041", "É1", "12345678901234567")) is none
