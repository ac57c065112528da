// One release, as a list of the pieces to take from each bundle.
import icons { Icon }
import locale
import widgets/dialog
import ../../share/sets { Part }
import ../../src/releases { Slip }
import ./bra { Bra }
import ./layout { Shell }
import ./lot_name { LotName }
import ./pick_line { PickedPieces }

view PickListScreen(number: Int) at "/releases/{number}" in Shell {
  live picks = await Server.releases.pick_list(number)
  live age = await Server.releases.age(number)
  live slip = @picks.slip

  <title>"Release {number}"</title>
  <header>
    <hgroup>
      <h1>"Release {number}"</h1>
      <p>"By {@slip.made.name}, {locale.date_time(@slip.made.at)}"</p>
    </hgroup>
    if @slip.taken_back is none {
      <div class="row screen-only">
        if @age.is_too_late {
          <span class="muted">"After 24 hours, only an admin can take a release back."</span>
        } else {
          <button class="ghost" on.click={await take_back(@slip, @age.is_old)}>"Take back"</button>
        }
        <button on.click={Window.print()}><Icon name={icons.printer}/>"Print"</button>
      </div>
    }
  </header>
  if @slip.taken_back is some(undone) {
    <p class="alert warning">
      "{undone.name} took this back on {locale.date_time(undone.at)}. Its pieces belong in their bundles again."
    </p>
  }
  <div class="card slip">
    <div class="row">
      <Bra lot={@slip.lot} filled={Part.all}/>
      <div>
        <h2>"{@slip.sets.with_noun("set", "sets")} of {@slip.size}"</h2>
        <LotName lot={@slip.lot}/>
        <p class="destination">
          if @slip.order is some(order) {
            "For "
            <a href="/orders/{order.number}">"order {order.number}"</a> ", "
            <span class="customer">{order.customer}</span>
          } else {
            "For stock"
          }
        </p>
      </div>
    </div>
    <ul class="list">
      for line in @picks.lines { <li><PickedPieces line={line}/></li> }
    </ul>
  </div>
}

fn take_back(slip: Slip, is_old: Bool) {
  question = "Take back release {slip.number}?"
  var detail =
    "Its pieces can then be released again, so only do this if assembly hasn't used them."
  if is_old {
    detail += " It was made on {locale.date_time(slip.made.at)}."
  }

  if await dialog.confirm(question, detail: detail, accept: "Take it back", is_destructive: true) {
    await Server.releases.take_back(slip.number)
  }
}
