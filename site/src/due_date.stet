// Due dates, which are late by the viewer's own calendar.
import locale
import time

// Keeps up with the date, since a board is left open overnight.
pub helper calendar() {
  var today = locale.local_date(Clock.now())

  task follow_clock {
    loop {
      await sleep(Duration.from_ms(60_000 - Clock.now().ms().floor_mod(60_000)))
      @today = locale.local_date(Clock.now())
    }
  }

  pub fn is_late(due: time.Date) -> Bool { @today is some(day) and due < day }
}

// For an order that's open.
pub view DueDate(due: time.Date) {
  live days = calendar()

  <span>
    {locale.date(due)}
    if @days.is_late(due) { " " <span class="badge danger">"Late"</span> }
  </span>
}
