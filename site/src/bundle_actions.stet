// The buttons that change a bundle, which several screens share.
import calls
import editing { Draft }
import router
import widgets/dialog
import widgets/toasts
import ../../src/bundles
import ../../src/sewing { Recount }
import ../../src/tickets { Ticket }
import ./layout { Field }

// Whichever of putting back, recounting and removing this person may do.
pub view CorrectionButton(ticket: Ticket) {
  if ticket.may_put_back { <PutBackButton ticket={ticket}/> }
  <RecountButton ticket={ticket}/>
  if ticket.may_remove { <RemoveButton ticket={ticket}/> }
}

pub fn claim_bundle(number: Int) {
  await Server.sewing.start(number)
  router.push("/sewing")
  Window.scroll_into_view("own-bundles")
}

// For a row, which is always the same bundle's.
pub view ClaimButton(number: Int) {
  <button aria-label="Claim bundle {number}" on.click={await claim_bundle(number)}>"Claim"</button>
}

pub view PutBackButton(ticket: Ticket) {
  live decision = calls.deciding_on(ticket)

  <button
    type="button"
    class="ghost"
    aria-label="Put back bundle {ticket.number}"
    on.click={
      question = "Put bundle {ticket.number} back?"
      detail = "{ticket.sewer else "Its sewer"} will no longer have it, and anyone can claim it."
      if await dialog.confirm(question, detail: detail, accept: "Put it back") {
        await Server.sewing.put_back(@decision.seen)
      }
    }
  >
    "Put back"
  </button>
}

view RemoveButton(ticket: Ticket) {
  <button
    class="ghost"
    aria-label="Remove bundle {ticket.number}"
    on.click={
      question = "Remove bundle {ticket.number}?"
      detail = "Its {ticket.part.counted(ticket.cut)} in {ticket.size} will leave the board."
      if await dialog.confirm(question, detail: detail, accept: "Remove it", is_destructive: true) {
        await Server.bundles.remove(ticket.number)
      }
    }
  >
    "Remove"
  </button>
}

// An open dialog outlasts the button, so a sewer whom a supervisor has just overruled is told so.
pub view RecountButton(ticket: Ticket) {
  var is_open = false

  if ticket.may_recount {
    <button class="ghost" aria-label="Recount bundle {ticket.number}" on.click={@is_open = true}>
      "Recount"
    </button>
  }
  if @is_open {
    <RecountDialog ticket={ticket} on.close={@is_open = false}/>
  }
}

view RecountDialog(ticket: Ticket, on.close) {
  var draft = Draft.of(Recount { good: ticket.good })

  <dialog.Dialog aria-label="Recount" on.close={on.close()}>
    <form
      edits={edit @draft}
      key={ticket.number}
      on.submit={
        await Server.sewing.recount(ticket.number, form)
        toasts.show("Bundle {ticket.number} has been recounted.", kind: :success)
        on.close()
      }
    >
      <hgroup>
        <h2>"Recount bundle {ticket.number}"</h2>
        <p>"{ticket.part.counted(ticket.cut)} · {ticket.size} · {ticket.lot.code}"</p>
      </hgroup>
      <Field
        label="Good pieces in all"
        inputmode="numeric"
        value={edit @draft.good}
        required
        autofocus
      />
      if ticket.released > 0 {
        <p class="muted">"Include the {ticket.released} that went to assembly."</p>
      }
      <footer>
        <button type="button" on.click={on.close()}>"Cancel"</button>
        <button class="primary">"Save count"</button>
      </footer>
    </form>
  </dialog.Dialog>
}
