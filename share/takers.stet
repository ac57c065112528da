// The orders that a release could be for, and which of them it would take ready sets from.
import time
import ./supply { Supply }

// An open order that needs more sets. `ahead` is what higher-ranked ones still need.
pub data Taker { key number: Int, customer: Text, due: time.Date, ahead: Size, needed: Size }

// For one shade and size. `ready` counts every lot of that shade, and `takers` is by rank.
pub data Demand { ready: Size, takers: List<Taker> }

// An order's ready sets, before and after a release.
pub data Loss { key number: Int, before: Size, after: Size }

// The other orders that would have fewer ready sets. `order` is none for stock. A release that
// would be refused takes nothing from anyone.
pub fn Demand.losses(self, order: Int?, sets: Size) -> List<Loss> {
  fits = order is none or @takers.any(it => it.number == order and sets <= it.needed)
  if not fits or sets > @ready { return [] }

  var losses = List<Loss>(), needed_no_more: Size = 0
  for taker in @takers {
    if taker.number == order {
      needed_no_more = sets
      continue
    }

    before = Supply { ready: @ready }.share(taker.ahead, taker.needed).ready
    after = Supply { ready: @ready - sets }.share(taker.ahead - needed_no_more, taker.needed).ready
    if after < before { losses.push(Loss { number: taker.number, before, after }) }
  }

  losses
}
