// The sizes that have sets ready, each with a button to release them.
import ../../share/codes { BraSize }
import ../../share/sets { Part }
import ../../src/board { LotStock }
import ../../src/lots { DyeLot }
import ./bra { Bra }
import ./lot_name { LotName }
import ./release_dialog { ReleaseDialog }

data Choice { lot: DyeLot, size: BraSize }

pub view ReadySets(stock: [LotStock]) {
  // The dialog is drawn here and not in a row, so it stays if someone else releases that row's
  // sets.
  var chosen: Choice? = none

  if not stock.any(it => it.sizes.any(kit => kit.tally.ready() > 0)) {
    <p class="empty">"No complete sets are ready."</p>
  }
  <ul class="list tiles ready-sets">
    for group in stock key group.lot.code {
      for kit in group.sizes if kit.tally.ready() > 0 {
        <li>
          <Bra lot={group.lot} filled={Part.all}/>
          <div>
            <p>
              <a href="/sets/{group.lot.code}/{kit.size}">
                <b>"{kit.tally.ready().with_noun("set", "sets")} of {kit.size}"</b>
              </a>
            </p>
            <LotName lot={group.lot}/>
          </div>
          <button
            aria-label="Release {kit.size} in {group.lot.code}"
            on.click={@chosen = Choice { lot: group.lot, size: kit.size }}
          >
            "Release…"
          </button>
        </li>
      }
    }
  </ul>
  if @chosen is some(choice) {
    <ReleaseDialog
      lot={choice.lot}
      size={choice.size}
      ready={ready_in(stock, choice)}
      on.close={@chosen = none}
    />
  }
}

fn ready_in(stock: [LotStock], choice: Choice) -> Size {
  group = stock.first_where(it => it.lot.code == choice.lot.code) else return 0
  group.sizes.first_where(kit => kit.size == choice.size)?.tally.ready() else 0
}
