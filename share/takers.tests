type Few = Int where 1 <= it <= 6

// Gives each order in turn as many of the sets as it needs.
fn deal(ready: Int, needs: [Int]) -> List<Int> {
  var left = ready, dealt = List<Int>()
  for needed in needs {
    dealt.push(min(left, needed))
    left -= min(left, needed)
  }

  dealt
}

test "the losses are those found by dealing the sets out before and after" (
  a: Few,
  b: Few,
  c: Few,
) {
  needs: List<Int> = [a, b, c]
  takers = List.filled_by(3, i => Taker {
    number: i,
    customer: "Iris",
    due: time.date(Moment.epoch()),
    ahead: needs[..i].sum(),
    needed: needs[i],
  })

  choices: List<Int?> = [none, 0, 1, 2]
  for ready in 0..20 {
    for order in choices {
      for sets in 1..=min(ready, order.map(it => needs[it]) else ready) {
        rest = List.filled_by(3, i => needs[i] - if order == i { sets } else { 0 })
        (before, after) = (deal(ready, needs), deal(ready - sets, rest))
        losers = [0, 1, 2].filter(i => order != i and after[i] < before[i])
        expect Demand { ready, takers }.losses(order, sets)
          == losers.map(i => Loss { number: i, before: before[i], after: after[i] })
      }
    }
  }
}
