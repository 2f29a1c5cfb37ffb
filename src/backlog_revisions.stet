// What a correction or a withdrawal does to the backlog.
part of backlog

// Changes the report that has this turn at this place, or adds it if there's none. A quantity of 0
// withdraws it.
pub fn Backlog.revise(edit self, place: Str, quantity: Int, rank: Rank) {
  claim has_revised(old self, self, place, quantity, rank)
  claim every turn: Int {
    if (old self).has_nothing_newer_than(turn) and rank.turn <= turn {
      @has_nothing_newer_than(turn)
    }
  }

  // Nothing is recalled.
  claim has_same_orders(old self, self)
  claim every other: Text { @promised(other) >= (old self).promised(other) }

  id = @intern(place)
  @note_turn(id, rank)
  reports = revised(@standing[id], Demand { place: id, rank, quantity })
  @restate(id, reports)
}

fn revised(reports: [Demand], report: Demand) -> List<Demand> {
  proved require are_in_turn(reports, report.place)
  claim are_in_turn(result, report.place)
  claim every it: Demand {
    result.has(it)
      == if it.rank.turn == report.rank.turn {
        it == report and report.quantity > 0
      } else {
        reports.has(it)
      }
  }

  var others = reports.filter(it => it.rank.turn != report.rank.turn)
  if report.quantity > 0 {
    at = others.find_where(it => it.rank.turn > report.rank.turn) else others.size
    others.insert(at, report)
  }

  others
}

// Works out a place's need and its demands afresh, from the reports that now stand there.
fn Backlog.restate(edit self, id: PlaceId, take reports: List<Demand>) {
  proved require id < @names.size and are_in_turn(reports, id)
  claim @standing == (old @standing).with_item_at(id, reports) and has_same_orders(old self, self)

  @tally.restate(id, reports.max_by(it => it.quantity)?.quantity else 0)
  @demands.retain(it => it.place != id)
  for at, urgency in Urgency.all {
    invariant is_in_order(@demands)
    invariant every it in old @demands { it.place == id or @demands.has(it) }
    invariant every it in @demands {
      if it.place == id { it.comes_from(reports) } else { (old @demands).has(it) }
    }

    invariant every report in reports {
      if Urgency.all[..at].has(report.rank.urgency) and report.quantity > @covers[id].accepted {
        any it in @demands { it.includes(report) }
      }
    }

    demand = unmet_demand(reports, urgency, @covers[id].accepted, @accepted_before) else continue
    enqueue(edit @demands, demand)
  }

  @standing[id] = reports
}

// Whether a demand comes from these reports, and includes each unmet one that has its urgency.
spec fn sums_up(merged: Demand?, reports: [Demand], urgency: Urgency, accepted: Int) -> Bool {
  (if merged is some(demand) {
    demand.rank.urgency == urgency
      and demand.comes_from(reports)
      and demand.place == reports.first()?.place
  })
    and every report in reports {
      if report.rank.urgency == urgency and report.quantity > accepted {
        merged is some(demand) and demand.includes(report)
      }
    }
}

// Merges a place's reports of one urgency, as if no others had ever been sent. A need that was
// raised before it was met keeps its turn.
fn unmet_demand(
  reports: [Demand],
  urgency: Urgency,
  accepted: Int,
  accepted_before: Map<Int, Int>,
) -> Demand? {
  proved require are_in_turn(reports, reports.first()?.place else 0)
  claim sums_up(result, reports, urgency, accepted)

  var merged: Demand? = none
  for report in reports {
    if report.rank.urgency != urgency { continue }
    if merged is some(earlier) and report.quantity <= earlier.quantity { continue }

    // Goods that have since been freed didn't meet anything.
    met = min(accepted, accepted_before[report.rank.turn])
    if merged is some(earlier) and earlier.quantity > met {
      merged = Demand { ..earlier, quantity: report.quantity }
    } else if report.quantity > met {
      merged = report
    }
  }

  if (try merged).quantity > accepted { merged } else { none }
}

spec fn is_in_order(demands: [Demand]) -> Bool {
  every later in 0..demands.size {
    every earlier in 0..later { demands[earlier].rank.is_no_later_than(demands[later].rank) }
  }
}

fn enqueue(edit demands: List<Demand>, demand: Demand) {
  proved require is_in_order(demands)
  claim is_in_order(demands)
  claim every it: Demand { demands.has(it) == ((old demands).has(it) or it == demand) }

  at = demands.find_where(it => demand.rank.key() < it.rank.key()) else demands.size
  demands.insert(at, demand)
}

// ## Goods whose need has gone

// Whether more is on the way for a place than it needs, or for this very place than it reported.
fn Backlog.has_lost_need(self, id: PlaceId) -> Bool {
  @tally.uncovered(id) < 0 or @tally.supplies[id].direct > @tally.needs.places[id].reported
}

pub fn nothing_held(_place: Str) -> Int { 0 }

// Returns each place's goods from above toward where they were delivered, beyond its largest
// standing request. `held` gives a place's largest that's yet to be merged, since its team may
// already have been told of those goods. For the same reason, this has to come between a batch
// that has revisions and its `share_out`.
pub fn Backlog.free_goods(
  edit self,
  freeing: Freeing = current_edition.freeing,
  held: fn(Str) -> Int = nothing_held,
) {
  claim has_same_orders(old self, self) and has_same_standing(old self, self)
  claim keeps_promises(old self, self)
  claim if freeing is :beyond_requests {
    every it: Text { keeps_from_above(old self, self, it, held(it)) }
  }

  // A place's id is higher than those of the places around it, so goods can rise all the way.
  for id in reverse 0..@names.size {
    if @covers[id].from_above > 0 { @hand_up(id, freeing, held) }
  }
}

// How much of `most` a place has from above beyond its largest standing request.
fn Backlog.beyond_requests(self, id: PlaceId, most: Int, held: fn(Str) -> Int) -> Int {
  Cover { accepted, from_above, .. } = @covers[id]
  quantity = min(most, min(accepted, from_above) - @tally.needs.places[id].reported)
  if quantity <= 0 { return 0 }  // This only saves searching the requests that are being held.
  min(quantity, from_above - held(@names[id]))
}

fn Backlog.hand_up(edit self, id: PlaceId, freeing: Freeing, held: fn(Str) -> Int) {
  proved require id < @names.size
  claim has_same_orders(old self, self) and has_same_standing(old self, self)
  claim keeps_promises(old self, self)
  claim if freeing is :beyond_requests {
    every it: Text { keeps_from_above(old self, self, it, held(it)) }
  }

  parent = @tally.needs.places[id].parent else panic("only an inner place has goods from above")
  Cover { accepted, from_above, direct } = @covers[id]

  // Goods that were delivered furthest up go first, since more places can use them.
  sources = @tally.supplies[parent].lineage
  movable = @origins.count(id, sources)
  quantity = match freeing {
    :beyond_requests => @beyond_requests(id, movable, held)
    :any_surplus => @any_surplus(id, movable)
  }

  if quantity <= 0 { return }
  if quantity > min(direct, from_above) { panic("the origins agree with the covers") }

  @origins.pass(id, parent, quantity, sources)
  @tally.adjust(id, -quantity)
  @tally.adjust(parent, quantity)
  @covers[id] = Cover {
    accepted: accepted - quantity,
    from_above: from_above - quantity,
    direct: direct - quantity,
  }

  spec taken = @covers
  @covers[parent].direct += quantity
  proof set_aside_changes(old @tally.supplies, old @covers, @tally.supplies, taken, id)
  proof set_aside_changes(@tally.supplies, taken, @tally.supplies, @covers, parent)
}
