// Lemmas for the backlog's claims.
part of backlog

// What's set aside for one place counts there and in the places around it, and nowhere else.
proof fn set_aside_changes(
  supplies: [Supply],
  covers: [Cover],
  new_supplies: [Supply],
  new_covers: [Cover],
  id: Int,
) {
  require 0 <= id < covers.size and supplies.size == covers.size
  require new_supplies.size == covers.size and new_covers.size == covers.size
  require every at in 0..covers.size { new_supplies[at].lineage == supplies[at].lineage }
  require every at in 0..covers.size { at == id or new_covers[at].direct == covers[at].direct }
  claim every outer in 0..covers.size {
    set_aside_within(new_supplies, new_covers, outer)
      == set_aside_within(supplies, covers, outer)
        + if supplies[id].lineage.has(outer) {
          new_covers[id].direct - covers[id].direct
        } else {
          0
        }
  }
}

proof fn new_place_has_nothing(
  supplies: [Supply],
  covers: [Cover],
  new_supplies: [Supply],
  new_covers: [Cover],
) {
  require supplies.size == covers.size and new_supplies.size == covers.size + 1
  require new_supplies[..covers.size] == supplies and new_covers == covers + [Cover {}]
  require every supply in supplies { not supply.lineage.has(covers.size) }
  claim every outer in 0..covers.size {
    set_aside_within(new_supplies, new_covers, outer) == set_aside_within(supplies, covers, outer)
  }

  claim set_aside_within(new_supplies, new_covers, covers.size) == 0
}

// No place is inside two separate places, so their promises count each unit at most once.
proof fn promised_adds_up(backlog: Backlog, places: [Text]) {
  require are_separate(places)
  claim places.sum(place => backlog.promised(place))
    == range_list(0, backlog.covers.size).sum(id => set_aside_if_in(backlog, id, places))

  if places.last() is some(last) {
    rest = places[..places.size - 1]
    promised_adds_up(backlog, rest)
    prove backlog.promised(last)
      == range_list(0, backlog.covers.size).sum(id => set_aside_if_in(backlog, id, [last]))
    prove every id in 0..backlog.covers.size {
      set_aside_if_in(backlog, id, places)
        == set_aside_if_in(backlog, id, rest) + set_aside_if_in(backlog, id, [last])
    }
  }
}

spec fn set_aside_if_in(backlog: Backlog, id: Int, places: [Text]) -> Int {
  if backlog.names.get(id) is some(name) and places.any(place => plan.is_within(name, place)) {
    backlog.covers[id].direct
  } else {
    0
  }
}

spec fn Backlog.is_orderable(self, demand: Demand, access: Access) -> Bool {
  id = demand.place
  id < @names.size
    and @can_reach(@names[id], access)
    and @tally.total(id) < demand.quantity
    and @tally.needs.places[id].need()
      > @tally.needs.places[id].inner_need + @tally.supplies[id].direct
    and every outer in @tally.supplies[id].lineage {
      @tally.total(outer) < @tally.needs.places[outer].need()
    }
}

// Whether goods could be ordered toward a demand, for its own place or for one inside it.
spec fn Backlog.can_serve(self, outer: Demand, access: Access) -> Bool {
  outer.place < @names.size
    and @tally.total(outer.place) < outer.quantity
    and any inner in @demands {
      @is_orderable(inner, access)
        and @tally.supplies[inner.place].lineage.has(outer.place)
        and (inner.place == outer.place or @tally.needs.places[outer.place].inner_need != 0)
    }
}

proof fn waiting_is_servable(backlog: Backlog, access: Access) {
  claim every rank: Rank {
    if backlog.is_waiting(rank, access) {
      any demand in backlog.demands {
        backlog.can_serve(demand, access) and demand.rank.is_no_later_than(rank)
      }
    }
  }

  prove every rank: Rank {
    every place: Text {
      every quantity: Int {
        every target: Text {
          if backlog.remembers(place, quantity, rank)
              and backlog.has_room(place, quantity, target)
              and backlog.can_reach(target, access) {
            any demand in backlog.demands {
              backlog.can_serve(demand, access) and demand.rank.is_no_later_than(rank)
            }
          }
        }
      }
    }
  } by {
    report_is_servable(backlog, place, quantity, rank, target, access)
  }
}

proof fn servable_is_waiting(backlog: Backlog, access: Access) {
  claim every demand in backlog.demands {
    if backlog.can_serve(demand, access) { backlog.is_waiting(demand.rank, access) }
  }

  prove every outer in backlog.demands {
    every inner in backlog.demands {
      if backlog.tally.total(outer.place) < outer.quantity
          and backlog.is_orderable(inner, access)
          and backlog.tally.is_within(inner.place, outer.place) {
        backlog.is_waiting(outer.rank, access)
      }
    }
  } by {
    demand_is_waiting(backlog, outer, inner, access)
  }
}

proof fn demand_is_waiting(backlog: Backlog, outer: Demand, inner: Demand, access: Access) {
  require backlog.demands.has(outer) and backlog.tally.total(outer.place) < outer.quantity
  require backlog.is_orderable(inner, access) and backlog.tally.is_within(inner.place, outer.place)
  claim backlog.is_waiting(outer.rank, access)

  (place, target) = (backlog.names[outer.place], backlog.names[inner.place])
  prove backlog.remembers(place, outer.quantity, outer.rank)
  prove backlog.has_room(place, outer.quantity, target)
}

proof fn report_is_servable(
  backlog: Backlog,
  place: Text,
  quantity: Int,
  rank: Rank,
  target: Text,
  access: Access,
) {
  require backlog.remembers(place, quantity, rank) and backlog.has_room(place, quantity, target)
  require backlog.can_reach(target, access)
  claim any demand in backlog.demands {
    backlog.can_serve(demand, access) and demand.rank.is_no_later_than(rank)
  }

  (outer, inner) = (backlog.ids[place], backlog.ids[target])
  accepted_is_on_the_way(backlog, outer)
  accepted_is_on_the_way(backlog, inner)
  prove every id in backlog.tally.supplies[inner].lineage {
    backlog.tally.total(id) < backlog.tally.needs.places[id].need()
  } by {
    prove plan.is_within(target, backlog.names[id])
  }

  if inner != outer { tally.need_reaches_up(backlog.tally, inner, outer) }
}

// If no place inside this one needs anything, no demand inside it can be served.
proof fn servable_needs_reach_up(backlog: Backlog, outer: PlaceId, access: Access) {
  require outer < backlog.names.size
  claim every demand in backlog.demands {
    if backlog.tally.is_below(demand.place, outer) and backlog.can_serve(demand, access) {
      backlog.tally.needs.places[outer].inner_need != 0
    }
  }

  prove every inner in backlog.demands {
    if backlog.tally.is_below(inner.place, outer) and backlog.is_orderable(inner, access) {
      backlog.tally.needs.places[outer].inner_need != 0
    }
  } by {
    tally.need_reaches_up(backlog.tally, inner.place, outer)
  }
}

// An order toward the first demand inside `outer` that can be served, which keeps the queue's order
// inside that demand's place, also keeps it in the places from there up to `outer`.
proof fn order_is_kept_around(
  backlog: Backlog,
  outer: PlaceId,
  first: Size,
  place: Text,
  quantity: Int,
  access: Access,
) {
  spec served = backlog.demands[first]

  require outer < backlog.names.size and first < backlog.demands.size
  require backlog.tally.is_below(served.place, outer)
  require backlog.ids.has(place) and plan.is_within(place, backlog.names[served.place])
  require backlog.tally.total(served.place) + quantity <= served.quantity
  require every earlier in backlog.demands[..first] {
    not (backlog.tally.is_below(earlier.place, outer) and backlog.can_serve(earlier, access))
  }

  claim plan.is_within(place, backlog.names[outer])
  claim every id in 0..backlog.names.size {
    if plan.is_within(place, backlog.names[id])
        and backlog.tally.is_within(id, outer)
        and not backlog.tally.is_within(id, served.place) {
      backlog.keeps_order_inside(id, place, quantity, access)
    }
  }

  target = backlog.ids[place]
  prove backlog.tally.is_within(target, served.place)
  prove every id in 0..backlog.names.size {
    if plan.is_within(place, backlog.names[id]) and not backlog.tally.is_within(id, served.place) {
      backlog.tally.is_below(served.place, id)
    }
  } by {
    prove backlog.tally.is_within(target, id)
  }
}

proof fn accepted_is_on_the_way(backlog: Backlog, id: PlaceId) {
  require id < backlog.names.size
  claim backlog.covers[id].accepted <= backlog.tally.total(id)
}

proof fn uncovered_is_servable(backlog: Backlog, top: Text, access: Access) {
  require access.is_unlimited() and not top.has('/') and backlog.on_the_way(top) < backlog.need(top)
  claim any demand in backlog.demands { backlog.can_serve(demand, access) }

  top_has_no_parent(backlog, top)
  tally.some_place_can_order(backlog.tally, backlog.ids[top])
  prove every id, place in backlog.tally.needs.places {
    if tally.has_room_at(backlog.tally, id)
        and place.reported > place.inner_need + backlog.tally.supplies[id].direct {
      any demand in backlog.demands { backlog.can_serve(demand, access) }
    }
  } by {
    accepted_is_on_the_way(backlog, id)
    prove any demand in backlog.demands {
      demand.place == id and backlog.is_orderable(demand, access)
    }
  }
}

proof fn top_has_no_parent(backlog: Backlog, top: Text) {
  require not top.has('/')
  claim if backlog.ids.get(top) is some(id) { backlog.tally.needs.places[id].parent is none }

  if backlog.ids.get(top) is some(id) and backlog.tally.needs.places[id].parent is some(parent) {
    prove plan.is_within(top, backlog.names[parent])
  }
}

pub proof fn largest_report_stands(backlog: Backlog, place: Text) {
  claim backlog.reported(place) == 0
    or any rank: Rank { backlog.stands(place, backlog.reported(place), rank) }
}

pub proof fn demand_stands(backlog: Backlog, place: Text, quantity: Int, rank: Rank) {
  require backlog.is_toward_demand(place, quantity, rank)
  claim any outer: Text {
    any asked: Int {
      any own: Rank {
        plan.is_within(place, outer)
          and backlog.stands(outer, asked, own)
          and own.urgency == rank.urgency
          and backlog.on_the_way(outer) + quantity <= asked
      }
    }
  }

  claim any outer: Text {
    any asked: Int {
      plan.is_within(place, outer) and backlog.stands(outer, asked, rank)
    }
  }

  prove every demand in backlog.demands {
    every report in backlog.standing[demand.place] {
      backlog.stands(backlog.names[demand.place], report.quantity, report.rank)
    }
  }
}
