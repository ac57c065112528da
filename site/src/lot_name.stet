// How a dye lot is named wherever it appears.
import ../../share/color
import ../../src/lots { DyeLot }

// The code comes first, since two lots of one shade look alike.
pub view LotName(lot: DyeLot) {
  (red, green, blue) = color.channels(lot.look.color) else (0, 0, 0)

  <span class="lot-name">
    <span class="swatch" style.background-color="rgb({red} {green} {blue})"></span>
    <b>{lot.code}</b>
    " "
    <span class="muted">{lot.look.shade}</span>
  </span>
}
