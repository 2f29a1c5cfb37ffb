// The terms that the backlog's claims are stated in. None of this is built into the program.
part of backlog

// ## A place's figures

// The largest report for this very place.
pub spec fn Backlog.reported(self, place: Str) -> Int {
  if @ids.get(place) is some(id) { @tally.needs.places[id].reported } else { 0 }
}

pub spec fn Backlog.need(self, place: Str) -> Int {
  if @ids.get(place) is some(id) { @tally.needs.places[id].need() } else { 0 }
}

// What a place's teams may be told has been accepted for it.
pub spec fn Backlog.promised(self, place: Str) -> Int {
  if @ids.get(place) is some(id) { @covers[id].accepted } else { 0 }
}

// What's in unanswered orders for a place and the places inside it.
pub spec fn Backlog.awaited(self, place: Str) -> Int {
  if @ids.get(place) is some(id) { @tally.total(id) - @covers[id].accepted } else { 0 }
}

// What warehouses have accepted of the orders that name a place, or a place inside it.
pub spec fn Backlog.shipped(self, place: Str) -> Int {
  if @ids.get(place) is some(id) { @covers[id].accepted - @covers[id].from_above } else { 0 }
}

// The rest of what it's promised, which was delivered to a place around it.
pub spec fn Backlog.from_above(self, place: Str) -> Int { @promised(place) - @shipped(place) }

pub spec fn Backlog.on_the_way(self, place: Str) -> Int { @promised(place) + @awaited(place) }

spec fn set_aside_within(supplies: [Supply], covers: [Cover], outer: Int) -> Int {
  range_list(0, covers.size).sum(id => {
    if (supplies.get(id) is some(supply) and supply.lineage.has(outer))
        and covers.get(id) is some(cover) {
      cover.direct
    } else {
      0
    }
  })
}

// ## The reports that stand

pub spec fn Backlog.stands(self, place: Str, quantity: Int, rank: Rank) -> Bool {
  @ids.get(place) is some(id)
    and any report in @standing[id] { report.quantity == quantity and report.rank == rank }
}

spec fn are_in_turn(reports: [Demand], id: Int) -> Bool {
  every later, report in reports {
    report.place == id
      and every earlier in 0..later { reports[earlier].rank.turn <= report.rank.turn }
  }
}

spec fn is_largest(quantity: Int, reports: [Demand]) -> Bool {
  (every report in reports { report.quantity <= quantity })
    and (quantity == 0 or any report in reports { report.quantity == quantity })
}

// Whether one of the reports has this demand's quantity and urgency, and one its urgency and turn.
spec fn Demand.comes_from(self, reports: [Demand]) -> Bool {
  (any report in reports {
    report.quantity == @quantity and report.rank.urgency == @rank.urgency
  }) and any report in reports { report.rank == @rank }
}

spec fn Demand.includes(self, report: Demand) -> Bool {
  @place == report.place
    and @quantity >= report.quantity
    and @rank.urgency == report.rank.urgency
    and @rank.turn <= report.rank.turn
}

pub spec fn Backlog.has_lost_need_around(self, place: Str) -> Bool {
  @ids.get(place) is some(id) and any outer in @tally.supplies[id].lineage {
    figures = @tally.needs.places[outer]
    figures.on_the_way > figures.need() or @tally.supplies[outer].direct > figures.reported
  }
}

// ## The queue

// Whether a report has been met, or else is in the queue with its urgency and hasn't lost its turn.
pub spec fn Backlog.remembers(self, place: Str, quantity: Int, rank: Rank) -> Bool {
  @ids.get(place) is some(id)
    and (@covers[id].accepted >= quantity or any demand in @demands {
      demand.place == id
        and demand.quantity >= quantity
        and demand.rank.urgency == rank.urgency
        and demand.rank.turn <= rank.turn
    })
}

pub spec fn Backlog.has_nothing_newer_than(self, turn: Int) -> Bool {
  every reports in @standing {
    every report in reports { report.rank.turn <= turn }
  }
}

// Whether goods for `target` would go toward a report of `quantity` for `place`. The report isn't
// all on the way, `target` needs more than the places inside it account for, and neither it nor any
// place around it has all that it needs.
pub spec fn Backlog.has_room(self, place: Str, quantity: Int, target: Str) -> Bool {
  plan.is_within(target, place)
    and @on_the_way(place) < quantity
    and @ids.get(target) is some(id)
    and @tally.needs.places[id].reported
      > @tally.needs.places[id].inner_need + @tally.supplies[id].direct
    and every outer: Text {
      if plan.is_within(target, outer) { @on_the_way(outer) < @need(outer) }
    }
}

// Whether an order for `place` may name `to`. That's the place itself, or if it's cut off, the
// nearest one around it that has a report of its own and hasn't been turned down.
pub spec fn Backlog.is_route(self, place: Str, to: Str, access: Access) -> Bool {
  access.allows(to)
    and if to == place {
      not access.is_looking_ahead
    } else {
      access.is_cut_off(place)
        and plan.is_within(place, to)
        and @reported(to) > 0
        and every other: Text {
          if plan.is_within(place, other) and @reported(other) > 0 and not access.is_closed(other) {
            other == place or plan.is_within(to, other)
          }
        }
    }
}

pub spec fn Backlog.can_reach(self, place: Str, access: Access) -> Bool {
  any to: Text { @is_route(place, to, access) }
}

// Whether a report with this rank is waiting for goods that `access` lets reach it.
pub spec fn Backlog.is_waiting(self, rank: Rank, access: Access) -> Bool {
  any place: Text {
    any quantity: Int {
      any target: Text {
        @remembers(place, quantity, rank)
          and @has_room(place, quantity, target)
          and @can_reach(target, access)
      }
    }
  }
}

pub spec fn Backlog.is_waiting_above(self, urgency: Urgency, access: Access) -> Bool {
  any rank: Rank {
    rank.urgency.level > urgency.level and @is_waiting(rank, access)
  }
}

// Whether goods for a place would count toward a demand that isn't all on the way.
spec fn Backlog.counts_toward(self, id: PlaceId, demand: Demand) -> Bool {
  @tally.is_within(id, demand.place) and @tally.total(demand.place) < demand.quantity
}

// Whether an order for a place would be less urgent than this, going by just the reports from
// inside `outer`. With none of those, it's routine.
spec fn Backlog.is_less_urgent_inside(self, id: PlaceId, outer: PlaceId, urgency: Urgency) -> Bool {
  urgency is not :routine and every own in @demands {
    if @counts_toward(id, own) and @tally.is_below(own.place, outer) {
      own.rank.urgency.level < urgency.level
    }
  }
}

// Whether an order for a place would only have its urgency from `outer`, which is for less than its
// district needs, while `ahead` reaches a more urgent need in that district.
spec fn Backlog.would_use_up(self, outer: Demand, id: PlaceId, ahead: Access) -> Bool {
  @counts_toward(id, outer)
    and outer.quantity < @tally.needs.places[outer.place].need()
    and @is_less_urgent_inside(id, outer.place, outer.rank.urgency)
    and any inner in @demands {
      @tally.is_below(inner.place, outer.place)
        and @is_less_urgent_inside(id, outer.place, inner.rank.urgency)
        and @can_serve(inner, ahead)
    }
}

pub spec fn Backlog.would_crowd_out(self, place: Str, ahead: Access) -> Bool {
  @ids.get(place) is some(id) and any outer in @demands { @would_use_up(outer, id, ahead) }
}

// Whether this much more could go to a place without oversupplying it, or any place around it.
pub spec fn Backlog.has_room_for(self, place: Str, quantity: Int) -> Bool {
  @ids.get(place) is some(id) and every outer in @tally.supplies[id].lineage {
    @tally.total(outer) + quantity <= @tally.needs.places[outer].need()
  }
}

// Whether an order would all go toward one demand with this rank.
pub spec fn Backlog.is_toward_demand(self, place: Str, quantity: Int, rank: Rank) -> Bool {
  any demand in @demands {
    demand.rank == rank
      and plan.is_within(place, @names[demand.place])
      and @tally.total(demand.place) + quantity <= demand.quantity
  }
}

// Whether an order passes over none of the demands of the places inside `outer`. If one of them
// could be served, all of the order goes toward one of them whose turn is no later.
spec fn Backlog.keeps_order_inside(
  self,
  outer: PlaceId,
  place: Str,
  quantity: Int,
  access: Access,
) -> Bool {
  every waiting in @demands {
    if waiting.place != outer
        and @tally.is_within(waiting.place, outer)
        and @can_serve(waiting, access) {
      any served in @demands {
        served.place != outer
          and @tally.is_within(served.place, outer)
          and served.rank.is_no_later_than(waiting.rank)
          and plan.is_within(place, @names[served.place])
          and @tally.total(served.place) + quantity <= served.quantity
      }
    }
  }
}

// ## Charts

// Whether a chart's lists have an entry for each place, and it knows which are inside which.
spec fn Backlog.has_outline(self, chart: Chart) -> Bool {
  size = @names.size
  chart.within.size == size
    and chart.declined_until.size == size
    and chart.no_direct_route_until.size == size
    and chart.no_route_until.size == size
    and every outer, ids in chart.within {
      (every id in ids { id < size })
        and every id in 0..size { ids.has(id) == @tally.is_within(id, outer) }
    }
}

// Whether a 422 stands for a place until this time at least, or else the time is just 0.
spec fn Chart.lasts(self, id: Int, time: Duration) -> Bool {
  time <= 0s or (@declined_until.get(id) is some(entry) and entry is some(until) and time <= until)
}

// Whether what a chart says of one place follows from its 422s.
spec fn Backlog.is_surveyed(self, chart: Chart, id: PlaceId) -> Bool {
  chart.no_direct_route_until.get(id) is some(no_direct_route)
    and chart.no_route_until.get(id) is some(no_route)
    and id < @names.size
    and chart.lasts(id, no_direct_route)
    and no_route <= max(no_direct_route, 0s)
    and every other in 0..@names.size {
      if @has_report(other) {
        (if @tally.is_within(other, id) { chart.lasts(other, no_direct_route) })
          and (if @tally.is_within(id, other) { chart.lasts(other, no_route) })
          and if @tally.is_below(id, other) and chart.declined_until.get(id) is some(some(_)) {
            chart.takers.has(other)
          }
      }
    }
}

// Whether a chart is up to date with this backlog and these 422s.
pub spec fn Backlog.matches_chart(self, chart: Chart, declines: Declines) -> Bool {
  opaque
  @has_outline(chart)
    and (every id, name in @names { chart.declined_until[id] == declines.get(name) })
    and every id in 0..@names.size { @is_surveyed(chart, id) }
}

// Whether it's up to date, except perhaps with the last 422 for one place.
pub spec fn Backlog.matches_chart_but_for(
  self,
  chart: Chart,
  declines: Declines,
  place: Str,
) -> Bool {
  any before: Declines {
    @matches_chart(chart, before)
      and every other: Text { other == place or before.get(other) == declines.get(other) }
  }
}

// Whether it's up to date, or is `no_chart`. That's all that a search needs.
pub spec fn Backlog.matches_chart_if_any(self, chart: Chart, access: Access) -> Bool {
  @matches_chart(chart, access.declines)
    or (chart.within.is_empty()
      and chart.no_direct_route_until.is_empty()
      and chart.no_route_until.is_empty())
}

// Whether a declined place needs goods of its own, and one around it has a report and no 422
// standing.
pub spec fn Backlog.has_detour(self, declines: Declines, uptime: Duration) -> Bool {
  any id, place in @tally.needs.places {
    declines.has(@names[id])
      and place.need() > place.inner_need + @tally.supplies[id].direct
      and any outer in @tally.supplies[id].lineage {
        outer != id
          and @has_report(outer)
          and not (declines.get(@names[outer]) is some(until) and uptime < until)
      }
  }
}

// ## What a change keeps

pub spec fn has_same_places(before: Backlog, after: Backlog) -> Bool { after.names == before.names }

pub spec fn keeps_charts(before: Backlog, after: Backlog) -> Bool {
  every chart: Chart {
    every declines: Declines {
      if before.matches_chart(chart, declines) { after.matches_chart(chart, declines) }
    }
  }
}

pub spec fn forgets_nothing(before: Backlog, after: Backlog) -> Bool {
  (every place: Text { after.promised(place) >= before.promised(place) }) and every place: Text {
    every quantity: Int {
      every rank: Rank {
        if before.remembers(place, quantity, rank) { after.remembers(place, quantity, rank) }
      }
    }
  }
}

// Whether the reports are as they were, none has been forgotten, and no promise is taken back.
pub spec fn has_same_reports(before: Backlog, after: Backlog) -> Bool {
  forgets_nothing(before, after) and has_same_standing(before, after)
}

// Whether each place still has what it was promised, up to its largest standing report.
pub spec fn keeps_promises(before: Backlog, after: Backlog) -> Bool {
  every place: Text {
    after.promised(place) >= min(before.promised(place), after.reported(place))
  }
}

// Whether a place still has its goods from above, up to its largest report or else up to `held`.
pub spec fn keeps_from_above(before: Backlog, after: Backlog, place: Str, held: Int) -> Bool {
  after.from_above(place) >= min(before.from_above(place), max(after.reported(place), held))
}

// Whether one more report stands.
pub spec fn has_added(
  before: Backlog,
  after: Backlog,
  place: Str,
  quantity: Int,
  rank: Rank,
) -> Bool {
  every other: Text {
    every count: Int {
      every it: Rank {
        after.stands(other, count, it)
          == (before.stands(other, count, it)
            or (other == place and count == quantity and it == rank))
      }
    }
  }
}

// Whether this is now the only report with its place and turn, or there's none if it's for 0.
pub spec fn has_revised(
  before: Backlog,
  after: Backlog,
  place: Str,
  quantity: Int,
  rank: Rank,
) -> Bool {
  every other: Text {
    every count: Int {
      every it: Rank {
        after.stands(other, count, it)
          == if other == place and it.turn == rank.turn {
            quantity > 0 and count == quantity and it == rank
          } else {
            before.stands(other, count, it)
          }
      }
    }
  }
}

pub spec fn has_same_standing(before: Backlog, after: Backlog) -> Bool {
  (every place: Text {
    every quantity: Int {
      every rank: Rank {
        after.stands(place, quantity, rank) == before.stands(place, quantity, rank)
      }
    }
  })
    and (every place: Text { after.reported(place) == before.reported(place) })
    and every turn: Int {
      if before.has_nothing_newer_than(turn) { after.has_nothing_newer_than(turn) }
    }
}

pub spec fn has_same_orders(before: Backlog, after: Backlog) -> Bool {
  every place: Text {
    after.awaited(place) == before.awaited(place) and after.shipped(place) == before.shipped(place)
  }
}

// Whether the second is the first with these changes to one place's orders, and no others.
// Goods are awaited for the place that needs them, and shipped to their destination.
pub spec fn has_moved(
  before: Backlog,
  after: Backlog,
  place: Str,
  destination: Str,
  awaited: Int,
  shipped: Int,
) -> Bool {
  every outer: Text {
    after.awaited(outer)
        == before.awaited(outer) + (if plan.is_within(place, outer) { awaited } else { 0 })
      and after.shipped(outer)
        == before.shipped(outer) + (if plan.is_within(destination, outer) { shipped } else { 0 })
  }
}

// ## What can never happen

pub spec fn are_separate(places: [Text]) -> Bool {
  every i, place in places {
    every j, other in places { i == j or not plan.is_within(place, other) }
  }
}

// The teams of separate places are never promised, between them, more than warehouses accepted for
// the tree that they're in.
pub proof fn no_goods_are_promised_twice(backlog: Backlog, top: Text, places: [Text]) {
  require not top.has('/') and every place in places { plan.is_within(place, top) }
  require are_separate(places)
  claim places.sum(place => backlog.promised(place)) <= backlog.shipped(top)

  promised_adds_up(backlog, places)
  top_has_no_parent(backlog, top)
  prove every name in backlog.names {
    if places.any(place => plan.is_within(name, place)) { plan.is_within(name, top) }
  }

  promised_adds_up(backlog, [top])
}
