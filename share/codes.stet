// The codes that are written on a bundle's ticket. Each has just one spelling, since pieces that
// were filed under two spellings would never be matched.

pub type LotCode = Text
  where is_lot_code(it), "Use up to 16 letters, digits and hyphens, such as R-2041."

fn is_lot_code(text: Str) -> Bool {
  1 <= text.size <= 16 and text.bytes.all(c => c is 'A'..='Z' | '0'..='9' | '-')
}

pub fn read_lot_code(typed: Str) -> LotCode? { LotCode.of(tidied(typed)) }

// A band number and cup letters.
pub type BraSize = Text where is_bra_size(it), "Enter a size such as 34B or 75DD."

fn is_bra_size(text: Str) -> Bool {
  digits = text.bytes.count(c => c.is_digit())
  2 <= digits <= 3
    and digits < text.size <= digits + 3
    and not text.starts_with("0")
    and text.bytes[digits..].all(c => c is 'A'..='Z')
}

pub fn read_bra_size(typed: Str) -> BraSize? { BraSize.of(tidied(typed)) }

// Sorts by band and then by cup. AAA and AA are smaller than A, so they're sorted as the two
// characters before A.
pub fn size_order(size: Str) -> (Int, Text) {
  digits = size.bytes.count(c => c.is_digit())
  (digits, size.replace("AAA", "?").replace("AA", "@"))
}

fn tidied(typed: Str) -> Text { typed.trim().replace(" ", "").upper_ascii() }

expect read_lot_code(" r-20 41") == "R-2041"
expect read_lot_code(each("", " ", "R/2041", "É1", "12345678901234567")) is none
expect read_bra_size("34 dd") == "34DD" and read_bra_size("100A") == "100A"
expect read_bra_size(each("", "34", "B", "B34", "3B4", "4B", "034B", "34DDDD", "34É")) is none

expect ["100A", "34DD", "34A", "32E", "34D", "34AA", "34AAA"].sorted_by(size => size_order(size))
  == ["32E", "34AAA", "34AA", "34A", "34D", "34DD", "100A"]

test "a whole size chart is sorted by band, and then from the smallest cup to the largest" {
  cups: List<Text> = [
    "AAA", "AA", "A", "B", "C", "D", "DD", "DDD", "E", "F", "FF", "G", "GG", "H", "HH", "J", "K",
  ]
  chart = [10, 28, 30, 34, 75, 95, 100, 120].flat_map(band => cups.map(cup => "{band}{cup}"))
  expect chart.reversed().sorted_by(size => size_order(size)) == chart
}
