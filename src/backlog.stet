// The queue of unmet needs for one item in one period. A place is named by its path from the top of
// the tree, as in "delta/ashford".
part backlog_chart, backlog_replay, backlog_revisions, backlog_terms, proofs/backlog, proofs/chart

import ./access { Access, Declines }
import ./editions { Edition, Freeing, Sharing, current_edition }
import ./needs { PlaceId }
import ./origins { Origins }
import ./plan
import ./tally { Supply, Tally }

pub table Urgency | level: Int {
  critical        | 3
  urgent          | 2
  routine         | 1
}

// What decides a request's place in the queue. Its turn counts the requests that arrived before it,
// or before the one whose turn it took over.
pub data Rank { urgency: Urgency, turn: Int }

claim Urgency.critical.level > Urgency.urgent.level > Urgency.routine.level

// The more urgent goes first, and of two that are equally urgent, the older.
pub spec fn Rank.is_no_later_than(self, other: Rank) -> Bool {
  @urgency.level > other.urgency.level or (@urgency == other.urgency and @turn <= other.turn)
}

// Lower keys go first.
pub fn Rank.key(self) -> (Int, Int) { (-@urgency.level, @turn) }

// One report, or all of a place's that have the same urgency, merged. Keeping urgencies apart stops
// a small critical report from carrying a large routine one to the front of the queue.
data Demand { place: PlaceId, rank: Rank, quantity: Int }

// What a warehouse should be asked for next. It's delivered to `place`, unless that's cut off.
pub data Shortfall { place: Text, destination: Text, quantity: Int, rank: Rank }

// What warehouses have accepted for a place. Unlike the Tally, this leaves out unanswered orders.
pub data Cover {
  accepted: Int = 0,    // for the place and all the places inside it
  from_above: Int = 0,  // the part of that which was shipped to a place around this one
  direct: Int = 0,      // the part that's for this very place
}

pub type Backlog {
  tally: Tally = Tally.new(),
  ids: Map<Text, PlaceId> = Map(),
  names: List<Text> = [],
  covers: List<Cover> = [],
  origins: Origins = Origins.new(),
  // Each place's reports that haven't been corrected or withdrawn, in order of turn.
  standing: List<List<Demand>> = [],
  // For each turn, what its place had accepted when that turn's first report was merged.
  accepted_before: Map<Int, Int> = Map(),
  // The demands that accepted orders don't yet meet.
  demands: List<Demand> = [],
}
  claim @names.size == @tally.supplies.size and @covers.size == @names.size
  claim every name, id in @ids { @names.get(id) == name }
  claim every id, name in @names { @ids.get(name) == id }

  // The tally's tree is the one that the places' names spell out.
  claim every id, name in @names {
    every outer: Text {
      plan.is_within(name, outer) == (@ids.get(outer) is some(at) and @tally.is_within(id, at))
    }
  }

  claim every demand in @demands {
    demand.place < @names.size and demand.quantity <= @tally.needs.places[demand.place].reported
  }
  claim every later in 0..@demands.size {
    every earlier in 0..later {
      @demands[earlier].rank.is_no_later_than(@demands[later].rank)
    }
  }

  claim @standing.size == @names.size
  claim every id, reports in @standing { are_in_turn(reports, id) }

  // Only standing reports give a place its need, and its demands their quantity, urgency and turn.
  claim every id, reports in @standing { is_largest(@tally.needs.places[id].reported, reports) }
  claim every demand in @demands { demand.comes_from(@standing[demand.place]) }

  // Each standing report has been met, or is in the queue.
  claim every id, reports in @standing {
    every report in reports {
      @covers[id].accepted >= report.quantity or any demand in @demands { demand.includes(report) }
    }
  }

  // A place's largest report is in the queue until all of it has been accepted.
  claim every id, cover in @covers {
    reported = @tally.needs.places[id].reported
    cover.accepted >= reported
      or any demand in @demands { demand.place == id and demand.quantity >= reported }
  }

  // Each unit that's accepted is set aside for just one place. It counts there and in the places
  // around it, and it's among what the tally has on the way.
  claim every id, cover in @covers { 0 <= cover.direct <= @tally.supplies[id].direct }
  claim every id, cover in @covers {
    cover.accepted == set_aside_within(@tally.supplies, @covers, id)
  }

  // Only a place that's inside another can get goods from above.
  claim every id, cover in @covers {
    cover.from_above >= 0 and (cover.from_above == 0 or @tally.needs.places[id].parent is not none)
  }

pub fn Backlog.new() -> Backlog {
  claim every place: Text {
    result.awaited(place) == 0 and result.shipped(place) == 0 and result.reported(place) == 0
  }

  claim every turn: Int { result.has_nothing_newer_than(turn) }
  claim every place: Text {
    every quantity: Int {
      every rank: Rank { not result.stands(place, quantity, rank) }
    }
  }

  Backlog {}
}

// Returns the place's id, after adding it and the places around it if they're new.
fn Backlog.intern(edit self, place: Str) -> PlaceId {
  claim @ids.get(place) == result
  claim has_same_orders(old self, self) and has_same_reports(old self, self)

  var id: PlaceId? = none
  lineage = plan.lineage(place)
  for at, name in lineage {
    invariant if id is some(outer) {
      at > 0 and @ids.get(lineage[at - 1]) == outer
    } else {
      at == 0
    }

    id = @ids.get(name) else @add_place(name, id)
  }

  id else panic("a lineage is never empty")
}

fn Backlog.add_place(edit self, name: Str, parent: PlaceId?) -> PlaceId {
  proved require not @ids.has(name) and (parent else -1) < @names.size
  proved require plan.is_parent(if parent is some(outer) { @names[outer] } else { none }, name)
  claim @ids.get(name) == result
  claim has_same_orders(old self, self) and has_same_reports(old self, self)

  id = @tally.add_place(parent)
  @ids[name] = id
  @names.push(name)
  @covers.push(Cover {})
  @standing.push([])
  proof new_place_has_nothing(old @tally.supplies, old @covers, @tally.supplies, @covers)
  id
}

// Merges a report into the queue. Reports have to be added in the order that they arrived, and each
// batch of them followed by `share_out`.
pub fn Backlog.report(edit self, place: Str, quantity: Int, rank: Rank) {
  proved require @has_nothing_newer_than(rank.turn)
  claim @has_nothing_newer_than(rank.turn)
  claim @remembers(place, quantity, rank) and forgets_nothing(old self, self)
  claim has_added(old self, self, place, quantity, rank)
  claim every other: Text {
    before = (old self).reported(other)
    @reported(other) == if other == place { max(before, quantity) } else { before }
  }

  claim has_same_orders(old self, self)

  id = @intern(place)
  @note_turn(id, rank)
  @standing[id].push(Demand { place: id, rank, quantity })
  @tally.report(id, quantity)
  if @covers[id].accepted >= quantity { return }

  if @demands.find_where(it => it.place == id and it.rank.urgency == rank.urgency) is some(at) {
    @demands[at].quantity = max(@demands[at].quantity, quantity)
  } else {
    at = @demands.find_where(it => it.rank.urgency.level < rank.urgency.level) else @demands.size
    @demands.insert(at, Demand { place: id, rank, quantity })
  }
}

fn Backlog.note_turn(edit self, id: PlaceId, rank: Rank) {
  if not @accepted_before.has(rank.turn) { @accepted_before[rank.turn] = @covers[id].accepted }
}

pub fn Backlog.cover(self, place: Str) -> Cover {
  claim result.accepted == @promised(place)

  if @ids.get(place) is some(id) { @covers[id] } else { Cover {} }
}

// How much of a demand isn't on the way.
fn Backlog.left_to_order(self, demand: Demand) -> Int {
  demand.quantity - @tally.total(demand.place)
}

// Most places are villages, and this saves searching the queue for demands inside them.
fn Backlog.has_needs_inside(self, id: PlaceId) -> Bool { @tally.needs.places[id].inner_need != 0 }

// Returns the place that an order for this one would name. Goods for a place that's cut off go to
// the nearest one around it that has a team to take them.
fn Backlog.destination(self, id: PlaceId, access: Access) -> PlaceId? {
  claim (result is not none) == @can_reach(@names[id], access)
  claim if result is some(to) {
    to < @names.size and @is_route(@names[id], @names[to], access)
  }

  to = try @tally.supplies[id].lineage.last_where(it => {
    is_taker = if it == id {
      not access.is_looking_ahead
    } else {
      @tally.needs.places[it].reported > 0
    }

    is_taker and not access.is_closed(@names[it])
  })

  if (to == id or access.is_cut_off(@names[id])) and access.allows(@names[to]) { to } else { none }
}

// How much could be ordered for the demand's own place right now, and not for a place inside it.
fn Backlog.orderable(self, demand: Demand, access: Access) -> Int {
  claim if demand.place < @names.size { (result > 0) == @is_orderable(demand, access) }
  claim if result > 0 { @has_room_for(@names[demand.place], result) }

  wanted = min(@left_to_order(demand), @tally.own_gap(demand.place))
  if wanted <= 0 or @destination(demand.place, access) is none { return 0 }
  @tally.fit(demand.place, wanted)
}

// Returns the most urgent need that's still uncovered, of those that `access` lets goods reach.
pub fn Backlog.next(self, access: Access, chart: Chart = no_chart) -> Shortfall? {
  proved require @matches_chart_if_any(chart, access)

  // No report that could be ordered for is passed over, except for one whose turn is no later.
  claim every rank: Rank {
    if @is_waiting(rank, access) {
      result is some(chosen) and chosen.rank.is_no_later_than(rank)
    }
  }

  // With no place turned down, it only runs out once each whole tree has all that it needs on the
  // way.
  claim if result is none and access.is_unlimited() {
    every top: Text {
      if not top.has('/') { @on_the_way(top) >= @need(top) }
    }
  }

  // No need that could be ordered is passed over, except for one that's at least as urgent.
  claim every demand in @demands {
    if @orderable(demand, access) > 0 {
      result is some(chosen) and chosen.rank.urgency.level >= demand.rank.urgency.level
    }
  }

  claim if result is some(chosen) {
    chosen.quantity > 0
      and @is_route(chosen.place, chosen.destination, access)
      and @has_room_for(chosen.place, chosen.quantity)
      and @is_toward_demand(chosen.place, chosen.quantity, chosen.rank)
  }

  // The queue's order also applies inside each place that the goods go to.
  claim if result is some(chosen) {
    every outer in 0..@names.size {
      if plan.is_within(chosen.place, @names[outer]) {
        @keeps_order_inside(outer, chosen.place, chosen.quantity, access)
      }
    }
  }

  proof waiting_is_servable(self, access)
  prove every top: Text {
    if access.is_unlimited() and not top.has('/') and @on_the_way(top) < @need(top) {
      any demand in @demands { @can_serve(demand, access) }
    }
  } by {
    uncovered_is_servable(self, top, access)
  }

  out_of_reach = @out_of_reach(chart, access)
  for at, demand in @demands {
    invariant every earlier in @demands[..at] { not @can_serve(earlier, access) }

    if out_of_reach.has(demand.place) { continue }
    if @is_servable(demand, access, chart) { return @serve(demand, access, chart) }
  }

  none
}

// Whether `access` lets goods reach a need that's uncovered, and more urgent than this.
pub fn Backlog.has_waiting_above(
  self,
  urgency: Urgency,
  access: Access,
  chart: Chart,
  inside: PlaceId? = none,
) -> Bool {
  proved require @matches_chart_if_any(chart, access)
  claim result == any demand in @demands {
    demand.rank.urgency.level > urgency.level
      and (if inside is some(outer) { @tally.is_below(demand.place, outer) })
      and @can_serve(demand, access)
  }

  claim if inside is none { result == @is_waiting_above(urgency, access) }

  proof waiting_is_servable(self, access)
  proof servable_is_waiting(self, access)
  out_of_reach = @out_of_reach(chart, access)
  for demand in @demands {
    if demand.rank.urgency.level <= urgency.level { break }
    if out_of_reach.has(demand.place) { continue }
    if inside is some(outer) and not @tally.is_below(demand.place, outer) { continue }
    if @is_servable(demand, access, chart) { return true }
  }

  false
}

// A district's urgency only stretches to the quantity that it reported. Returns whether an order
// for `place` could use that up, ahead of a more urgent need in the district that `access` reaches.
pub fn Backlog.crowds_out(self, place: Str, access: Access, chart: Chart) -> Bool {
  proved require @matches_chart_if_any(chart, access)
  claim result == @would_crowd_out(place, access)

  id = @ids.get(place) else return false
  has_district = @tally.supplies[id].lineage.any(it => {
    @has_needs_inside(it) and @tally.needs.places[it].reported > 0
  })

  prove every outer in @demands {
    if @would_use_up(outer, id, access) { has_district }
  } by {
    servable_needs_reach_up(self, outer.place, access)
    prove @tally.total(outer.place) >= 0
  }

  if not has_district { return false }  // This only saves searching the queue.

  around = @pressing_demands_around(id)
  around.any(outer => @is_crowded(outer, id, around, access, chart))
}

// Whether these are the demands that goods for a place count toward, apart from routine ones.
spec fn Backlog.are_pressing_around(self, id: PlaceId, around: [Demand]) -> Bool {
  every demand: Demand {
    around.has(demand)
      == (@demands.has(demand)
        and demand.rank.urgency is not :routine
        and @counts_toward(id, demand))
  }
}

fn Backlog.pressing_demands_around(self, id: PlaceId) -> List<Demand> {
  proved require id < @names.size
  claim @are_pressing_around(id, result)

  var around = List<Demand>()
  for at, demand in @demands {
    invariant every it: Demand {
      around.has(it)
        == (@demands[..at].has(it) and it.rank.urgency is not :routine and @counts_toward(id, it))
    }

    if demand.rank.urgency is :routine { break }
    if @tally.is_within(id, demand.place) and @left_to_order(demand) > 0 { around.push(demand) }
  }

  around
}

fn Backlog.is_crowded(
  self,
  outer: Demand,
  id: PlaceId,
  around: [Demand],
  access: Access,
  chart: Chart,
) -> Bool {
  proved require id < @names.size and @are_pressing_around(id, around) and around.has(outer)
  proved require @matches_chart_if_any(chart, access)
  claim result == @would_use_up(outer, id, access)

  // The district's remainder has no urgency of its own.
  own = around
      .filter(it => @tally.is_below(it.place, outer.place))
      .max_by(it => it.rank.urgency.level)?.rank.urgency
    else :routine
  prove every urgency: Urgency {
    @is_less_urgent_inside(id, outer.place, urgency) == (urgency.level > own.level)
  }

  proof servable_needs_reach_up(self, outer.place, access)
  outer.rank.urgency.level > own.level
    and outer.quantity < @tally.needs.of(outer.place)
    and @has_needs_inside(outer.place)
    and @has_waiting_above(own, access, chart, inside: outer.place)
}

pub fn Backlog.reaches(self, place: Str, access: Access) -> Bool {
  claim result == (@ids.has(place) and @can_reach(place, access))

  @ids.get(place) is some(id) and @destination(id, access) is not none
}

// Whether anything could be ordered toward a demand, for its own place or for one inside it.
fn Backlog.is_servable(self, outer: Demand, access: Access, chart: Chart) -> Bool {
  proved require @demands.has(outer) and @matches_chart_if_any(chart, access)
  claim result == @can_serve(outer, access)

  if @has_nothing_to_order_in_area(outer.place, access, chart) { return false }
  if @orderable(outer, access) > 0 { return true }
  out_of_reach = @out_of_reach(chart, access)
  @has_needs_inside(outer.place)
    and @tally.fit(outer.place, @left_to_order(outer)) > 0
    and @demands.any(inner => {
      not out_of_reach.has(inner.place)
        and @tally.is_within(inner.place, outer.place)
        and @orderable(inner, access) > 0
    })
}

// A district's report includes its villages', so its turn goes to their demands first, in their own
// order and with the district's rank. Serving the district first would add the reports together.
fn Backlog.serve(self, outer: Demand, access: Access, chart: Chart) -> Shortfall {
  proved require @demands.has(outer)
    and @can_serve(outer, access)
    and @matches_chart_if_any(chart, access)
  claim result.rank == outer.rank
    and result.quantity > 0
    and @is_route(result.place, result.destination, access)
    and @has_room_for(result.place, result.quantity)
    and plan.is_within(result.place, @names[outer.place])
    and @tally.total(outer.place) + result.quantity <= outer.quantity

  claim every id in 0..@names.size {
    if plan.is_within(result.place, @names[id]) and @tally.is_within(id, outer.place) {
      @keeps_order_inside(id, result.place, result.quantity, access)
    }
  }

  proof servable_needs_reach_up(self, outer.place, access)
  if @has_needs_inside(outer.place) {
    out_of_reach = @out_of_reach(chart, access)
    for at, inner in @demands {
      invariant every earlier in @demands[..at] {
        not (@tally.is_below(earlier.place, outer.place) and @can_serve(earlier, access))
      }

      if out_of_reach.has(inner.place) { continue }
      if @tally.is_below(inner.place, outer.place) and @is_servable(inner, access, chart) {
        served = @serve(inner, access, chart)
        proof order_is_kept_around(self, outer.place, at, served.place, served.quantity, access)
        return Shortfall {
          ..served,
          quantity: min(served.quantity, @left_to_order(outer)),
          rank: outer.rank,
        }
      }
    }
  }

  to = @destination(outer.place, access) else panic("a demand that can be served can be reached")
  Shortfall {
    place: @names[outer.place],
    destination: @names[to],
    quantity: @orderable(outer, access),
    rank: outer.rank,
  }
}

// Whether `place` is known, and `outer` is that place or one around it.
pub fn Backlog.is_within(self, place: Str, outer: Str) -> Bool {
  claim result == (@ids.has(place) and plan.is_within(place, outer))

  @ids.get(place) is some(id) and @ids.get(outer) is some(to) and @tally.is_within(id, to)
}

// Counts an order as on the way. Returns false, and changes nothing, if it isn't needed.
pub fn Backlog.order(edit self, place: Str, quantity: Int) -> Bool {
  require quantity > 0
  claim result == (old self).has_room_for(place, quantity)
  claim has_moved(
    old self,
    self,
    place,
    place,
    awaited: if result { quantity } else { 0 },
    shipped: 0,
  )
  claim has_same_reports(old self, self)

  id = @ids.get(place) else return false
  @tally.order(id, quantity)
}

// Records the answer to an order. What wasn't accepted is uncovered again, at its old rank.
// `held` is as for `free_goods`.
pub fn Backlog.settle(
  edit self,
  place: Str,
  destination: Str,
  ordered: Int,
  accepted: Int,
  edition: Edition = current_edition,
  held: fn(Str) -> Int = nothing_held,
) {
  require 0 <= accepted <= ordered
  claim has_moved(old self, self, place, destination, awaited: -ordered, shipped: accepted)
  claim has_same_standing(old self, self) and keeps_promises(old self, self)
  claim if edition.freeing is :beyond_requests {
    every it: Text { keeps_from_above(old self, self, it, held(it)) }
  }

  claim @promised(place) >= min((old self).promised(place) + accepted, @reported(place))
  claim if not (old self).has_lost_need_around(place) {
    has_same_reports(old self, self) and @promised(place) >= (old self).promised(place) + accepted
  }

  if not @is_within(place, destination) { panic("the ledger checks an order's destination") }
  id = @ids[place]
  has_lost_need = @tally.supplies[id].lineage.any(outer => @has_lost_need(outer))
  @count_answer(id, @ids[destination], ordered, accepted)
  prove @promised(place) == (old self).promised(place) + accepted
  prove every it: Text { @from_above(it) >= (old self).from_above(it) }
  if has_lost_need { @free_goods(edition.freeing, held) }

  // An answer only makes room along its own lineage, so spare goods elsewhere can't move. This
  // keeps a long shortage, with its many empty answers, quick to replay.
  if @tally.supplies[id].lineage.any(outer => @spare(outer) > 0) {
    @share_out(edition.sharing)
  } else if accepted > 0 {
    @drop_met_demands()
  }
}

fn Backlog.count_answer(edit self, id: PlaceId, to: PlaceId, ordered: Int, accepted: Int) {
  proved require id < @names.size and @tally.is_within(id, to)
  require 0 <= accepted <= ordered <= @tally.supplies[id].direct - @covers[id].direct
  claim has_moved(
    old self,
    self,
    (old @names)[id],
    (old @names)[to],
    awaited: -ordered,
    shipped: accepted,
  )
  claim has_same_reports(old self, self)
  claim @covers[id].accepted == (old @covers)[id].accepted + accepted
  claim every it: Text { @from_above(it) >= (old self).from_above(it) }

  @tally.adjust(id, accepted - ordered)
  lineage = @tally.supplies[id].lineage
  for at, outer in lineage {
    invariant every other, cover in @covers {
      before = (old @covers)[other]
      gain = if lineage[..at].has(other) { accepted } else { 0 }
      cover.direct == before.direct
        and cover.accepted == before.accepted + gain
        and cover.from_above == before.from_above + if other > to { gain } else { 0 }
    }

    @covers[outer].accepted += accepted
    if outer > to { @covers[outer].from_above += accepted }
  }

  @covers[id].direct += accepted
  @origins.add(id, to, accepted)
  proof set_aside_changes(old @tally.supplies, old @covers, @tally.supplies, @covers, id)
}

// How much was accepted for this very place beyond the part of its need that's its own.
fn Backlog.spare(self, id: PlaceId) -> Int { min(@covers[id].direct, -@tally.own_gap(id)) }

fn Backlog.drop_met_demands(edit self) {
  claim has_same_orders(old self, self) and has_same_reports(old self, self)

  @demands.retain(demand => @covers[demand.place].accepted < demand.quantity)
}

// Goods that were accepted for a district may be what its villages have since reported. This sets
// those aside for the villages, most urgent first, so that they aren't ordered again. It's not
// undone while their reports stand, because the villages' teams are told.
pub fn Backlog.share_out(edit self, sharing: Sharing = current_edition.sharing) {
  // Sharing neither makes nor loses goods.
  claim has_same_orders(old self, self) and has_same_reports(old self, self)

  for at in 0..@demands.size {
    demand = @demands[at]
    var above = @tally.needs.places[demand.place].parent
    while above is some(source) {
      invariant if above is some(outer) {
        outer < demand.place and @tally.is_within(demand.place, outer)
      }

      match sharing {
        :villages_first => @hand_down_toward(source, demand, @spare(source))
        :district_first => @hand_down_district_first(source, demand)
        :district_only => @hand_down_district_only(source, demand)
      }

      above = @tally.needs.places[source].parent
    }
  }

  @drop_met_demands()
}

// Sets aside up to `most` toward a demand. As in `serve`, the demands inside its place come first.
fn Backlog.hand_down_toward(edit self, source: PlaceId, outer: Demand, most: Int) {
  proved require source != outer.place and @tally.is_within(outer.place, source)
  claim has_same_orders(old self, self) and has_same_reports(old self, self)

  room = @tally.fit(outer.place, min(most, @left_to_order(outer)), source)
  if room <= 0 { return }
  goal = @tally.total(outer.place) + room
  if @has_needs_inside(outer.place) {
    for at in 0..@demands.size {
      inner = @demands[at]
      if @tally.is_below(inner.place, outer.place) {
        @hand_down_toward(source, inner, goal - @tally.total(outer.place))
      }
    }
  }

  @hand_down(source, outer.place, goal - @tally.total(outer.place))
}

// Sets aside up to `most` of the spare goods of `source`, for a place inside it.
fn Backlog.hand_down(edit self, source: PlaceId, id: PlaceId, most: Int) {
  proved require source != id and @tally.is_within(id, source)
  claim has_same_orders(old self, self) and has_same_reports(old self, self)

  spare = @spare(source)
  if spare <= 0 { return }
  quantity = @tally.fit(id, min(spare, min(most, @tally.own_gap(id))), source)
  if quantity <= 0 { return }

  @origins.pass(source, id, quantity, @tally.supplies[source].lineage.reversed())
  @tally.adjust(source, -quantity)
  @tally.adjust(id, quantity)
  @covers[source].direct -= quantity
  @covers[id].direct += quantity
  spec moved = @covers
  lineage = @tally.supplies[id].lineage
  for at, outer in lineage {
    invariant every other, cover in @covers {
      gain = if other > source and lineage[..at].has(other) { quantity } else { 0 }
      cover.direct == moved[other].direct
        and cover.accepted == moved[other].accepted + gain
        and cover.from_above == moved[other].from_above + gain
    }

    if outer <= source { continue }
    @covers[outer].accepted += quantity
    @covers[outer].from_above += quantity
  }

  spec taken = (old @covers).with_item_at(source, moved[source])
  proof set_aside_changes(old @tally.supplies, old @covers, @tally.supplies, taken, source)
  proof set_aside_changes(@tally.supplies, taken, @tally.supplies, @covers, id)
}
