// How a line of a pick list reads wherever it appears.
import ../../src/releases { PickLine }

pub view PickedPieces(line: PickLine) {
  <span>
    <b>{line.part.counted(line.pieces)}</b>
    " from "
    <a href="/bundles/{line.bundle}">"bundle {line.bundle}"</a>
  </span>
}
