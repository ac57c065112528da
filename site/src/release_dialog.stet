// Asks how many sets to release, and then opens their pick list.
import calls
import router
import widgets/dialog
import ../../share/codes { BraSize }
import ../../share/sets { Part }
import ../../src/lots { DyeLot }
import ../../src/releases { SetCount }
import ./layout { Field }
import ./lot_name { LotName }

pub view ReleaseDialog(lot: DyeLot, size: BraSize, ready: Size, on.close) {
  // This doesn't follow `ready`, so sets that are finished meanwhile aren't released unseen.
  var typed = "{ready}"
  live wanted = SetCount.of(@typed.trim().to_int() else 0)

  fn release() {
    count =
      @wanted else fail calls.invalid("Enter how many sets to release, from 1 up.", field: "sets")
    number = await Server.releases.release(lot.code, size, count)
    router.push("/releases/{number}")
  }

  <dialog.Dialog aria-label="Release sets" on.close={on.close()}>
    <form data-never-store="" on.submit={await release()}>
      <hgroup>
        <h2>"Release {size} to assembly"</h2>
        <p><LotName lot={lot}/></p>
      </hgroup>
      <Field
        label="Sets to release"
        name="sets"
        inputmode="numeric"
        value={edit @typed}
        required
        autofocus
      />
      <p class="muted" role="status">
        "{ready} ready."
        if @wanted is some(count) {
          " This takes {Part.all.map(part => part.counted(count * part.per_set)).join(", ")}."
        }
      </p>
      <footer>
        <button type="button" on.click={on.close()}>"Cancel"</button>
        <button class="primary">"Release"</button>
      </footer>
    </form>
  </dialog.Dialog>
}
