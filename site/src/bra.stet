// A drawing of a bra in a dye lot's color. The parts that aren't `filled` are drawn as outlines.
import ../../share/sets { Part }
import ../../share/color
import ../../src/lots { DyeLot }

pub view Bra(lot: DyeLot, filled: [Part]) {
  <svg
    class="bra"
    viewBox="0 0 120 84"
    aria-hidden="true"
    style.color={color.paint(lot.look.color)}
  >
    <path
      data-part="strap"
      class.filled={filled.has(:strap)}
      d="M21 40 25 3h7l-3 37ZM99 40 95 3h-7l3 37Z"
    />
    <path data-part="band" class.filled={filled.has(:band)} d="M2 58q58 8 116 0v15q-58 16-116 0Z"/>
    <path
      data-part="cup"
      class.filled={filled.has(:cup)}
      d="M25 29c16 4 29 15 34 33-8 12-38 14-46-3-1-12 5-21 12-30ZM95 29c-16 4-29 15-34 33 8 12 38 14 46-3 1-12-5-21-12-30Z"
    />
  </svg>
}
