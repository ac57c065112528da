// How a dye lot is named wherever it appears.
import ../../share/color
import ../../src/lots { DyeLot }

// The code comes first, since two lots of one shade look alike.
pub view LotName(lot: DyeLot) {
  <span class="lot-name">
    <span class="swatch" style.background-color={color.paint(lot.look.color)}></span>
    <b>{lot.code}</b>
    " "
    <span class="muted">{lot.look.shade}</span>
  </span>
}
