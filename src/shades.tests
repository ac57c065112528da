import test_tabs { css }
import unicode
import server/scenarios
import ./floor_helpers { open_floor, order, reads, stock }
import ./lots { Shade }
import ./main { play }

test "an order in capitals has the sets of its shade, and a release fills it"
    with scenarios, test_tabs {
  pairs: List<(Shade, Shade)> = [("Kırmızı", "KIRMIZI"), ("Siyah", "SİYAH"), ("Pink", "PINK")]
  (of_lot, of_order) = pairs[each(0..3)]
  play(() => {
    boss = open_floor()
    boss.send(Server.lots.add("K-1", of_lot, "#c9748a"))
    stock(boss, 5, "K-1")
    expect reads(boss, order(boss, [("34B", 5)], shade: of_order)) == "0 / 5 / 0 / 0 / 0"
    tab = boss.open_tab("/releases")
    tab.click("Release 34B in K-1")
    expect tab.value("Release for") == "1" and tab.value("Sets to release") == "5"
    tab.click(css("dialog .primary"))
    tab.visit("/orders/1")
    expect tab.texts(css("hgroup > *"))
      == ["Order 1 Filled", "Iris · {of_order} · due Mar 10, 2027"]
    expect tab.texts(css(".lot-name")) == ["K-1 {of_lot}"]
  })
}

test "an order doesn't have the sets of a shade with another accent" with scenarios {
  play(() => {
    boss = open_floor()
    boss.send(Server.lots.add("K-1", "Rosé", "#c9748a"))
    stock(boss, 5, "K-1")
    expect reads(boss, order(boss, [("34B", 5)], shade: "Rose")) == "0 / 0 / 0 / 0 / 5"
  })
}

// In capitals and in small letters, both as most languages write them and as Turkish does.
fn in_each_case(shade: Str) -> List<Text> {
  [
    unicode.upper(shade),
    unicode.lower(shade),
    unicode.upper(shade.replace("i", "İ")),
    unicode.lower(shade.replace("İ", "i").replace("I", "ı")),
  ]
}

test "any letter of any alphabet matches itself in capitals and in small letters" {
  set_time_limit(2m)
  for code in 0..0x20000 {
    letter = Char.of(code) else continue
    if not unicode.is_upper(letter) and not unicode.is_lower(letter) { continue }
    for shade in ["{letter}", "a{letter}", "{letter}a"] {
      for other in in_each_case(shade) { expect shade_key(other) == shade_key(shade) }
    }
  }
}

const signs = "IiİıíÏịzŞß \u{301}\u{307}\u{323}"

type Sign = Int where 0 <= it < 14

test "so does a shade with any accents, however they were typed" (typed: List<Sign>) {
  shade = typed.map(it => "{signs.chars.list()[it]}").join("")
  for other in in_each_case(shade) + [unicode.nfc(shade), unicode.nfd(shade)] {
    expect shade_key(other) == shade_key(shade)
  }
}

test "I, i, İ and ı are one letter, and any other accent makes another" {
  expect Set.of(["I", "i", "İ", "ı"].map(it => shade_key(it))).size == 1
  apart: List<Text> = ["i", "í", "ï", "î", "ị", "j", "l", "z", "ż", "iz", "iż", "s", "ş", "e", "ė"]
  expect Set.of(apart.map(it => shade_key(it))).size == apart.size
}
