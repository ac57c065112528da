// Asks how many sets to release and what for, and then opens their pick list.
import calls
import locale
import router
import widgets/dialog
import ../../share/codes { BraSize }
import ../../share/sets { Part }
import ../../share/takers { Demand, Loss }
import ../../src/lots { DyeLot }
import ../../src/releases { SetCount }
import ./layout { Field }
import ./lot_name { LotName }

pub view ReleaseDialog(lot: DyeLot, size: BraSize, ready: Size, on.close) {
  live demand = Server.releases.demand(lot.code, size)

  <dialog.Dialog aria-label="Release sets" on.close={on.close()}>
    if @demand is some(demand) {
      <ReleaseForm lot={lot} size={size} ready={ready} demand={demand} on.close={on.close()}/>
    } else {
      <p class="muted">"Looking for orders…"</p>
      <button type="button" on.click={on.close()}>"Cancel"</button>
    }
  </dialog.Dialog>
}

view ReleaseForm(lot: DyeLot, size: BraSize, ready: Size, demand: Demand, on.close) {
  // These don't follow `ready` or `demand`, so sets that are finished meanwhile aren't released
  // unseen, and none go to an order that wasn't chosen.
  var order: Int? = demand.takers.first()?.number
  var typed = "{min(ready, demand.takers.first()?.needed else ready)}"
  live wanted = SetCount.of(@typed.trim().to_int() else 0)
  live losses = if @wanted is some(count) and count <= ready {
    demand.losses(@order, count)
  } else {
    []
  }

  fn release() {
    count =
      @wanted else fail calls.invalid("Enter how many sets to release, from 1 up.", field: "sets")
    number = await Server.releases.release(lot.code, size, count, @order)
    router.push("/releases/{number}")
  }

  <form data-never-store="" on.submit={await release()}>
    <hgroup>
      <h2>"Release {size} to assembly"</h2>
      <p><LotName lot={lot}/></p>
    </hgroup>
    <label>
      "Release for"
      <select value={edit @order}>
        for taker in demand.takers {
          <option value="{taker.number}">
            "Order {taker.number} · needs {taker.needed.with_commas()} by {locale.date(taker.due)} · {taker.customer}"
          </option>
        }
        if @order is some(number) and not demand.takers.any(it => it.number == number) {
          <option value="{number}">"Order {number} · no longer needs these"</option>
        }
        <option value="">"Stock"</option>
      </select>
    </label>
    <Field
      label="Sets to release"
      name="sets"
      inputmode="numeric"
      value={edit @typed}
      required
      autofocus
    />
    <p class="muted" role="status">
      "{ready} ready."
      if @wanted is some(count) {
        " This takes {Part.all.map(part => part.counted(count * part.per_set)).join(", ")}."
      }
    </p>
    if not @losses.is_empty() {
      <p class="alert warning" role="alert">
        "This would leave {locale.list(@losses.map(in_words))}."
      </p>
    }
    <footer>
      <button type="button" on.click={on.close()}>"Cancel"</button>
      <button class="primary">"Release"</button>
    </footer>
  </form>
}

fn in_words(loss: Loss) -> Text {
  left = loss.after.with_noun("ready set", "ready sets")
  "order {loss.number} with {left} instead of {loss.before.with_commas()}"
}
