// Releasing sets for an order, and how that limits the changes to it.
import calls { ExportCall }
import server/scenarios { TestClient, kill, start }
import ../share/order_status { Status }
import ./board
import ./floor_helpers {
  cancelling, changing, open_shades, order, race, reads, ready, releasing, reshade, stock,
}
import ./main { play }
import ./orders
import ./releases

with scenarios

fn status_of(viewer: TestClient, number: Int) -> Status {
  viewer.send(Server.orders.sheet(number)).status
}

fn refusal<T: Owned>(sender: TestClient, call: ExportCall<T>) -> Text {
  _ = sender.send(call) catch e { return e.message }
  "It was accepted."
}

test "of two releases at once that would overfill an order, just one is accepted" {
  play(() => {
    (admin, sue) = open_shades()
    for lot in ["R-1", "R-2", "N-1"] { stock(sue, 6, lot) }
    number = order(sue, [("34B", 10)])
    expect refusal(sue, releasing(1, number, "N-1"))
      == "Order 1 is for Rose, which isn't N-1's shade."
    simulate(only: [], () => {
      (by_sue, by_admin) = race(
        () => sue.post_call(releasing(6, number, "R-1")),
        () => admin.post_call(releasing(6, number, "R-2")),
      )
      expect by_sue != by_admin
      other = if by_sue { "R-2" } else { "R-1" }
      expect refusal(sue, releasing(5, number, other))
        == "Order 1 needs only 4 more of 34B, so nothing was released."
      expect sue.send(releasing(4, number, other)) == 2 and status_of(sue, number) == :filled
      expect sue.send(Server.board.kit(other, "34B")).tally.ready() == 2
      expect refusal(sue, releasing(1, number, other))
        == "Order 1 needs no more of 34B, so nothing was released."
      for release in [1, 2] {
        expect sue.send(Server.releases.pick_list(release)).slip.order?.number == number
      }

      sue.send(Server.releases.take_back(2))
      expect status_of(sue, number) == :open and reads(sue, number) == "6 / 4 / 0 / 0 / 0"
    })

    kill()
    start([])
    expect status_of(sue, number) == :open and reads(sue, number) == "6 / 4 / 0 / 0 / 0"
  })
}

test "an order is never changed to less than has been released, even at the same moment" {
  play(() => {
    (admin, sue) = open_shades()
    stock(sue, 10)
    number = order(sue, [("34B", 10), ("36C", 5)])
    _ = sue.send(releasing(6, number))
    expect refusal(sue, changing(sue, number, [("34B", 5), ("36C", 5)]))
      == "34B already has 6 released."
    expect refusal(sue, changing(sue, number, [("36C", 5)]))
      == "34B already has 6 released, so it can't be dropped."
    _ = sue.send(changing(sue, number, [("34B", 6)]))
    expect status_of(sue, number) == :filled
    _ = sue.send(changing(sue, number, [("34B", 8)]))
    expect status_of(sue, number) == :open

    lowering = changing(sue, number, [("34B", 6)])
    simulate(only: [], () => {
      (is_lowered, is_released) =
        race(() => sue.post_call(lowering), () => admin.post_call(releasing(2, number)))
      expect is_lowered != is_released and status_of(sue, number) == :filled
      left = if is_released { 2 } else { 4 }

      sue.send(cancelling(sue, number))
      expect ready(sue) == left
      expect refusal(sue, releasing(1, number)) == "Order 1 has been cancelled."
      expect refusal(sue, changing(sue, number, [("34B", 9)])) == "Order 1 has been cancelled."
      sue.send(Server.releases.take_back(1))
      expect ready(sue) == left + 6 and status_of(sue, number) == :cancelled
    })
  })
}

test "a release is refused for an order that doesn't exist or lacks its size" {
  play(() => {
    (_, sue) = open_shades()
    stock(sue, 10)
    expect refusal(sue, releasing(1, 1)) == "There's no order 1."
    expect refusal(sue, releasing(1, order(sue, [("36C", 5)]))) == "Order 1 has no 34B."
    expect ready(sue) == 10
  })
}

test "a lot's new shade leaves its releases counted, until they're taken back" {
  play(() => {
    (_, sue) = open_shades()
    stock(sue, 10)
    number = order(sue, [("34B", 4)], shade: " RO SE ")
    _ = sue.send(releasing(4, number))
    reshade(sue, "R-1", "Blush")
    kill()
    start([])
    expect status_of(sue, number) == :filled
    sue.send(Server.releases.take_back(1))
    expect status_of(sue, number) == :open
    expect refusal(sue, releasing(4, number)).contains("isn't R-1's shade")

    // Nothing is released for 34B now, so it can be dropped.
    _ = sue.send(changing(sue, number, [("36C", 1)]))
    expect sue.send(Server.releases.pick_list(1)).slip.order?.number == number
  })
}

test "a release counts toward its order once, even if the server crashes or its disk fails" {
  play(() => {
    (_, sue) = open_shades()
    stock(sue, 10)
    number = order(sue, [("34B", 9)])
    same_call = sue.with_header("idempotency-key", "first-release")
    _ = simulate(() => same_call.post_call(releasing(4, number)))
    expect same_call.send(releasing(4, number)) == 1
    expect refusal(sue, releasing(6, number)).contains("needs only 5 more")
  })
}
