// Where a supervisor keeps the dye lots.
import editing { Draft }
import ../../src/lots { DyeLot }
import ./layout { Field, Shell }
import ./lot_name { LotName }

view LotsScreen() at "/lots" in Shell {
  live all_lots = await Server.lots.list()

  <title>"Dye lots"</title>
  <hgroup>
    <h1>"Dye lots"</h1>
    <p>
      "Each bath is a lot of its own. Close one when it's done, to clear its odd pieces off the board."
    </p>
  </hgroup>
  <div class="columns">
    <div class="wide">
      if @all_lots.is_empty() {
        <p class="empty">"No dye lots yet. Add the first, and then enter its bundles."</p>
      }
      <ul class="list">
        for lot in @all_lots { <LotRow lot={lot}/> }
      </ul>
    </div>
    <NewLotForm/>
  </div>
}

view NewLotForm() {
  <form
    class="card"
    on.submit={
      await Server.lots.add(form)
      form.reset()
    }
  >
    <h2>"New dye lot"</h2>
    <Field label="Code" name="code" placeholder="Such as R-2041" required autocomplete="off"/>
    <Field label="Shade" name="shade" placeholder="Such as Dusty rose" required/>
    <Field label="Color on the board" name="color" type="color" value="#c9748a"/>
    <button class="primary">"Add dye lot"</button>
  </form>
}

view LotRow(lot: DyeLot) {
  var is_editing = false

  <li tabindex="-1">
    if @is_editing {
      <LookEditor lot={lot} on.close={@is_editing = false}/>
    } else {
      <div><LotName lot={lot}/></div>
      if lot.is_closed { <span class="badge">"Closed"</span> }
      <button class="ghost" aria-label="Edit {lot.code}" on.click={@is_editing = true}>
        "Edit"
      </button>
      verb = if lot.is_closed { "Reopen" } else { "Close" }
      <button
        aria-label="{verb} {lot.code}"
        on.click={await Server.lots.set_closed(lot.code, not lot.is_closed)}
      >
        {verb}
      </button>
    }
  </li>
}

view LookEditor(lot: DyeLot, on.close) {
  var draft = Draft.of(lot.look)

  <form
    class="row"
    edits={edit @draft}
    key={lot.code}
    on.submit={
      await Server.lots.change_look(lot.code, form)
      on.close()
    }
  >
    <b>{lot.code}</b>
    <div><input aria-label="Name of the shade" value={edit @draft.shade} required autofocus/></div>
    <input aria-label="Color" type="color" value={edit @draft.color}/>
    <button class="primary">"Save"</button>
    <button type="button" on.click={on.close()}>"Cancel"</button>
  </form>
}
