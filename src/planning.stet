// What the open orders need, and how the sets on the floor are shared among them. None of this is
// saved, so nothing is reserved.
import ../share/sets { Part }
import ../share/stages { Stage }
import ../share/supply { Supply }
import ../share/tally { Tally }
import ./lots
import ./plan_lemmas
import ./plan_specs
import ./state { OrderLine, Rank, State }
import ./shades { shade_key }

// Sets that can fill the same orders, whichever lot they're from. `shade` is a shade's key.
pub data Goods { shade: Text, size: Text }

pub fn Goods.in_lot(db: State, lot: Text, size: Text) -> Goods {
  Goods { shade: shade_key(lots.dye_lot(db, lot).look.shade), size }
}

// One size of an open order. `ahead` is what higher-ranked orders still need of the same goods.
pub data Need { order: Rank, goods: Goods, line: OrderLine, ahead: Size }

// `needs` is by rank.
pub type Plan { pub readonly needs: List<Need>, supplies: Map<Goods, Supply> }

// `by_kit` has the whole floor, by dye lot and size.
pub fn Plan.new(db: State, by_kit: Map<(Text, Text), Tally>) -> Plan {
  proved require db.has_tallies(by_kit)
  claim result.is_true_of(db)

  Plan { needs: needs_in(db), supplies: supplies_in(db, by_kit) }
}

fn needs_in(db: State) -> List<Need> {
  claim are_true_needs(db, result)

  var needs = List<Need>(), needed = Map<Goods, Size>()
  numbers = db.open_orders()
  for done, number in numbers {
    invariant every goods: Goods {
      (needed.get(goods) else 0) == numbers[..done].sum(it => plan_specs.needs(db, it, goods))
    }

    invariant every need in needs {
      need.is_true_of(db) and numbers[..done].has(need.order.number)
    }

    invariant is_by_rank(db, needs)
    invariant every it in numbers[..done] { lists_needs_of(db, needs, it) }

    prove every goods: Goods {
      (needed.get(goods) else 0) == plan_specs.needed_ahead(db, number, goods)
    } by {
      plan_lemmas.earlier_orders_are_ahead(db, numbers, done, goods)
    }

    needs.append(needs_of(db, number, edit needed))
  }

  needs
}

// `needed` is what the orders ahead of this one need, and this one's needs are added to it.
fn needs_of(db: State, number: Int, edit needed: Map<Goods, Size>) -> List<Need> {
  proved require db.is_open(number)
  proved require every goods: Goods {
    (needed.get(goods) else 0) == plan_specs.needed_ahead(db, number, goods)
  }

  claim every need in result { need.is_true_of(db) and need.order.number == number }
  claim lists_needs_of(db, result, number)
  claim every goods: Goods {
    (needed.get(goods) else 0)
      == ((old needed).get(goods) else 0) + plan_specs.needs(db, number, goods)
  }

  order = db.listed_order(number)
  (rank, shade) = (Rank { due: order.due, number }, shade_key(order.shade))
  var needs = List<Need>()
  for size, line in order.lines {
    invariant every need in needs { need.is_true_of(db) and need.order.number == number }
    invariant every other, _ in order.lines {
      _rest.has(other) or any need in needs { need.goods == Goods { shade, size: other } }
    }

    invariant every goods: Goods {
      (needed.get(goods) else 0)
        == ((old needed).get(goods) else 0)
          + if _rest.has(goods.size) { 0 } else { plan_specs.needs(db, number, goods) }
    }

    goods = Goods { shade, size }
    edit ahead = needed.get_or_insert(goods, 0)
    needs.push(Need { order: rank, goods, line, ahead })
    ahead += line.needed()
  }

  needs
}

fn supplies_in(db: State, by_kit: Map<(Text, Text), Tally>) -> Map<Goods, Supply> {
  proved require db.has_tallies(by_kit)
  claim are_true_supplies(db, result)

  var supplies = Map<Goods, Supply>()
  kits = by_kit.keys()
  for done, kit in kits {
    invariant every goods: Goods {
      every last: Stage {
        sets_up_to(supplies.get(goods) else Supply {}, last)
          == plan_lemmas.kits_give(db, kits[..done], goods, last)
      }
    }

    edit sum = supplies.get_or_insert(Goods.in_lot(db, kit.0, kit.1), Supply {})
    sum = sum.plus(Supply.of(by_kit[kit]))
  }

  prove every goods: Goods {
    every last: Stage {
      plan_lemmas.kits_give(db, kits, goods, last) == plan_specs.sets_of(db, goods, last)
    }
  } by {
    plan_lemmas.kits_add_up(db, kits, goods, last)
  }

  supplies
}

pub fn Plan.supply(self, goods: Goods) -> Supply { @supplies.get(goods) else Supply {} }

// Where the sets that are wanted have got to. The last three add up to `wanted`.
pub data Progress {
  wanted: Size = 0,
  released: Size = 0,
  share: Supply = Supply {},
  to_cut: Size = 0,
}

pub fn Plan.progress(self, need: Need) -> Progress {
  claim every db: State {
    if @is_true_of(db) and need.is_true_of(db) {
      plan_specs.is_true_progress(db, need.order.number, need.goods.size, result)
    }
  }

  share = @supply(need.goods).share(need.ahead, need.line.needed())
  Progress {
    wanted: need.line.wanted,
    released: need.line.released,
    share,
    to_cut: need.line.needed() - share.total(),
  }
}

// The sum of each open order's sizes, by its number and in order of rank.
pub fn Plan.totals(self) -> Map<Int, Progress> {
  var totals = Map<Int, Progress>()
  for need in @needs {
    more = @progress(need)
    edit sum = totals.get_or_insert(need.order.number, Progress {})
    sum = Progress {
      wanted: sum.wanted + more.wanted,
      released: sum.released + more.released,
      share: sum.share.plus(more.share),
      to_cut: sum.to_cut + more.to_cut,
    }
  }

  totals
}

// The order that a waiting bundle of each part would serve, in one size and dye lot.
pub data Served { cup: Rank?, band: Rank?, strap: Rank? }

pub fn Served.by(self, part: Part) -> Rank? {
  match part {
    :cup => @cup
    :band => @band
    :strap => @strap
  }
}

// By dye lot and size.
pub fn Plan.orders_served(
  self,
  db: State,
  by_kit: Map<(Text, Text), Tally>,
) -> Map<(Text, Text), Served> {
  proved require db.has_tallies(by_kit) and @is_true_of(db)
  claim every kit, served in result { served.is_true_of(db, kit.0, kit.1) }

  by_goods = @unmet_needs()
  prove every goods: Goods { are_unmet_needs(db, by_goods.get(goods) else [], goods) } by {
    unmet_needs_are_true(db, @needs, goods)
  }

  var served = Map<(Text, Text), Served>()
  for kit, tally in by_kit {
    invariant every done, it in served { it.is_true_of(db, done.0, done.1) }

    served[kit] = Served {
      cup: @first_served(db, by_goods, kit, tally, :cup),
      band: @first_served(db, by_goods, kit, tally, :band),
      strap: @first_served(db, by_goods, kit, tally, :strap),
    }
  }

  served
}

fn Plan.first_served(
  self,
  db: State,
  by_goods: Map<Goods, List<Need>>,
  kit: (Text, Text),
  tally: Tally,
  part: Part,
) -> Rank? {
  proved require are_true_supplies(db, @supplies) and db.has_tally(kit.0, kit.1, tally)
  proved require every goods: Goods { are_unmet_needs(db, by_goods.get(goods) else [], goods) }
  claim plan_specs.serves(db, kit.0, kit.1, part, result)

  goods = Goods.in_lot(db, kit.0, kit.1)
  needs = try by_goods.get(goods)
  expected = @supply(goods).expected()
  first = needs.first_where(need => {
    gap = Int(need.ahead) + need.line.needed() - expected
    tally.is_short_of(part, gap)
  })

  first?.order
}

// Each list is by rank.
fn Plan.unmet_needs(self) -> Map<Goods, List<Need>> {
  claim every goods: Goods {
    (result.get(goods) else []) == @needs.filter(it => it.goods == goods and it.line.needed() > 0)
  }

  var by_goods = Map<Goods, List<Need>>()
  for done, need in @needs {
    invariant every goods: Goods {
      (by_goods.get(goods) else [])
        == @needs[..done].filter(it => it.goods == goods and it.line.needed() > 0)
    }

    if need.line.needed() > 0 { by_goods.get_or_insert(need.goods, []).push(need) }
  }

  by_goods
}

// ## What's claimed of a plan

pub spec fn Plan.is_true_of(self, db: State) -> Bool {
  are_true_needs(db, @needs) and are_true_supplies(db, @supplies)
}

spec fn are_true_needs(db: State, needs: [Need]) -> Bool {
  (every need in needs { need.is_true_of(db) })
    and is_by_rank(db, needs)
    and (every number: Int { lists_needs_of(db, needs, number) })
}

pub spec fn Need.is_true_of(self, db: State) -> Bool {
  db.orders.row(@order.number) is some(order)
    and not order.is_cancelled
    and order.due == @order.due
    and shade_key(order.shade) == @goods.shade
    and order.lines.get(@goods.size) == @line
    and @ahead == plan_specs.needed_ahead(db, @order.number, @goods)
}

spec fn are_unmet_needs(db: State, needs: [Need], goods: Goods) -> Bool {
  (every need in needs {
    need.is_true_of(db) and need.goods == goods and need.line.needed() > 0
  })
    and is_by_rank(db, needs)
    and (every number: Int {
      if plan_specs.needs(db, number, goods) > 0 {
        any need in needs { need.order.number == number }
      }
    })
}

proof fn unmet_needs_are_true(db: State, needs: [Need], goods: Goods) {
  require are_true_needs(db, needs)
  claim are_unmet_needs(db, needs.filter(it => it.goods == goods and it.line.needed() > 0), goods)
}

pub spec fn Served.is_true_of(self, db: State, lot: Text, size: Text) -> Bool {
  every part: Part { plan_specs.serves(db, lot, size, part, @by(part)) }
}

spec fn is_by_rank(db: State, needs: [Need]) -> Bool {
  every later in 0..needs.size {
    every earlier in 0..later {
      not db.outranks(needs[later].order.number, needs[earlier].order.number)
    }
  }
}

spec fn lists_needs_of(db: State, needs: [Need], number: Int) -> Bool {
  every goods: Goods {
    if plan_specs.needs(db, number, goods) > 0 {
      any need in needs { need.order.number == number and need.goods == goods }
    }
  }
}

spec fn are_true_supplies(db: State, supplies: Map<Goods, Supply>) -> Bool {
  every goods: Goods {
    every last: Stage {
      sets_up_to(supplies.get(goods) else Supply {}, last) == plan_specs.sets_of(db, goods, last)
    }
  }
}

pub spec fn sets_up_to(supply: Supply, last: Stage) -> Int {
  match last {
    :finished => supply.ready
    :sewing => supply.ready + supply.on_the_way
    :waiting => supply.ready + supply.on_the_way + supply.waiting
  }
}
