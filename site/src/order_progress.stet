// How far along an order is, which its own screen and the list of orders both show.
import extra/data_table { Column, column }
import ../../share/order_status { Status }
import ../../src/planning { Progress }

pub view StatusBadge(status: Status) {
  <span class="badge" class.success={status == :filled} class.warning={status == :cancelled}>
    {status.title}
  </span>
}

table Figure | title: Str   | is_always_shown: Bool {
  wanted     | "Wanted"     | true
  released   | "Released"   | true
  ready      | "Ready"      | false
  on_the_way | "On the way" | false
  waiting    | "Waiting"    | false
  to_cut     | "To cut"     | false
}

// Only an open order has a share of the floor's sets.
pub fn progress_columns(is_open: Bool) -> List<Column> {
  shown = Figure.all.filter(it => is_open or it.is_always_shown)
  shown.map(it => column(it.name, it.title, sortable: false, numeric: true, has_data: false))
}

// `field` is that of one of those columns.
pub fn figure(progress: Progress, field: Str) -> Text {
  sets = match Figure.from_name(field) else panic("it's one of the columns") {
    :wanted => progress.wanted
    :released => progress.released
    :ready => progress.share.ready
    :on_the_way => progress.share.on_the_way
    :waiting => progress.share.waiting
    :to_cut => progress.to_cut
  }

  sets.with_commas()
}
