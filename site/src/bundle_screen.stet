// One bundle's ticket, which can be printed again if the paper one is lost.
import icons { Icon }
import locale
import ../../src/sewing
import ./bundle_actions { CorrectionButton }
import ./layout { Shell }
import ./ticket_card { TicketCard, progress }

view BundleScreen(number: Int) at "/bundles/{number}" in Shell {
  live ticket = await Server.sewing.ticket(number)

  <title>"Bundle {number}"</title>
  <header class="screen-only">
    <hgroup>
      <h1>"Bundle {number}"</h1>
      <p class="progress">
        {progress(@ticket)}
        if @ticket.stage == :finished and @ticket.sewer is some(name) { ", sewn by {name}" }
      </p>
      if @ticket.last_recount is some(recount) {
        <p class="last-recount">
          "{recount.name} changed the count from {recount.good_before} on {locale.date_time(recount.at)}."
        </p>
      }
    </hgroup>
    <div class="row">
      <CorrectionButton ticket={@ticket}/>
      <button on.click={Window.print()}><Icon name={icons.printer}/>"Print ticket"</button>
    </div>
  </header>
  <TicketCard ticket={@ticket} class="narrow-card"/>
  <p class="screen-only">
    <a href="/sets/{@ticket.lot.code}/{@ticket.size}">
      "See all of {@ticket.size} in {@ticket.lot.code}"
    </a>
  </p>
}
