// Where a supervisor enters an order, or changes one.
import editing { Draft }
import icons { Icon }
import router
import ../../src/lots
import ../../src/orders { NewOrder, Sheet, Wanted }
import ./layout { Field, Shell }

view NewOrderScreen() at "/orders/new" in Shell {
  live all_lots = await Server.lots.list()
  var draft = Draft<NewOrder>.blank().preset((edit new) => new.sizes.add().row.set("first"))

  <title>"Enter an order"</title>
  <hgroup>
    <h1>"Enter an order"</h1>
    <p>"Any dye lot of its shade can fill it, and there needn't be one yet."</p>
  </hgroup>
  <form
    class="card"
    edits={edit @draft}
    key={1}
    on.submit={
      number = await Server.orders.enter(form)
      router.push("/orders/{number}")
    }
  >
    <Field label="Customer" value={edit @draft.customer} required/>
    <Field label="Shade" list="shades" value={edit @draft.shade} required autocomplete="off"/>
    <datalist id="shades">
      for shade in Set.of(@all_lots.map(lot => lot.look.shade)).into_list() key shade {
        <option value={shade}></option>
      }
    </datalist>
    <Field label="Due date" type="date" value={edit @draft.due} required/>
    <SizeRows sizes={edit @draft.sizes}/>
    <footer><button class="primary">"Enter order"</button></footer>
  </form>
}

pub view ChangeOrderForm(sheet: Sheet, on.close) {
  var draft = Draft.of(sheet.terms)

  <form
    class="card"
    edits={edit @draft}
    key={sheet.number}
    on.submit={
      await Server.orders.change(sheet.number, form)
      on.close()
    }
  >
    <h2>"Change the order"</h2>
    <Field label="Due date" type="date" value={edit @draft.due} required autofocus/>
    <SizeRows sizes={edit @draft.sizes}/>
    <footer>
      <button type="button" on.click={on.close()}>"Discard changes"</button>
      <button class="primary">"Save"</button>
    </footer>
  </form>
}

view SizeRows(edit sizes: Draft<List<Wanted>>) {
  <div class="sizes">
    <b>"Size"</b> <b>"Sets"</b> <span></span>
    for i, line in @sizes {
      <div>
        <input
          aria-label="Size {i + 1}"
          placeholder="Such as 34B"
          value={edit @sizes[i].size}
          required
          autocomplete="off"
        />
      </div>
      <div>
        <input
          aria-label="Sets of size {i + 1}"
          inputmode="numeric"
          value={edit @sizes[i].sets}
          required
          autocomplete="off"
        />
      </div>
      <button
        type="button"
        class="ghost icon"
        aria-label="Remove size {i + 1}"
        on.click={_ = @sizes.remove(i)}
      >
        <Icon name={icons.x}/>
      </button>
    }
  </div>
  <div>
    <button type="button" on.click={@sizes.add().row.set("{Random.below(1 << 50)}")}>
      <Icon name={icons.plus}/>"Add a size"
    </button>
  </div>
}
