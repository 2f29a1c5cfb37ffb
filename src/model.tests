// Runs the ledger and the dispatcher together, with several items, periods and warehouses, beside a
// plain model that's written from README.md and NOTES.md. The model takes just one thing from the
// code, which is how a shipment was shared, and it checks that those figures add up.
import random
import ./backlog { Cover, Urgency }
import ./dispatch { Dispatcher, Now, Outcome }
import ./ledger { Ledger, Order, Subject }
import ./plan { OrderLimit, Plan, Quantities }
import ./requests { Request }
import ./samples { Spot, is_inside, start }

const names: List<Text> = ["north", "south", "west"]
const items: List<Text> = ["blanket", "water"]
const periods: List<(Text, Duration)> = [("w1", 30m), ("w2", 1000h)]
const retry = 30s

// A need of one urgency that hasn't been met. `turn` is the request that first reported it.
data Unmet { subject: Subject, spot: Spot, urgency: Urgency, quantity: Int, turn: Int }

// A request that was taken. Its id is its position among them.
data Sent { needs: List<Unmet>, is_ended: Bool = false }

data Depot {
  order: Order? = none,
  is_in_doubt: Bool = false,
  is_being_called: Bool = false,
  rests_until: Duration = 0s,
  short_until: Map<Text, Duration> = Map(),
  // For each item that it lacks, when it said so. Then for each of its orders for other items since
  // then, whether it had declined that place and item before.
  lacking: Map<Text, (Duration, List<Bool>)> = Map(),
  declined_at: Map<(Text, Text), Duration> = Map(),  // the last 422 for each item and place
  has_just_declined_again: Bool = false,
  rejected: Set<(Text, Text)> = Set(),
  last_rejected: Duration = 0s,
  keeping_since: Map<Text, Duration> = Map(),
  has_given_up: Bool = false,  // for its last order
  got_nowhere: Bool = false,   // with its last answer
}

type World {
  plan: Plan,
  ledger: Ledger = Ledger.new(),
  dispatcher: Dispatcher,
  run_count: Int = 0,
  time: Duration = 0s,
  // The rest is the model.
  limits: Map<Text, OrderLimit> = Map(),
  sent: List<Sent> = [],
  held: List<Unmet> = [],
  held_ends: List<Unmet> = [],  // what the held corrections and withdrawals take back
  accepted_at: Map<(Subject, Int), Int> = Map(),  // for each turn's place, when it was first merged
  largest: Map<(Subject, Spot), Int> = Map(),
  unmet: List<Unmet> = [],
  shipped: Map<(Subject, Text), Int> = Map(),   // by the place that the order named
  accepted: Map<(Subject, Text), Int> = Map(),  // by the place that it was for
  depots: Map<Text, Depot> = Map.of(names, name => (name, Depot {})),
}

fn plan_with(limits: Map<Text, OrderLimit>) -> Plan {
  ends = Map.of(periods, ((name, length)) => (name, start + length))
  Plan.new(Spot.all.map(spot => "{spot.path}"), items, Map(), ends, limits)
}

fn World.new() -> World {
  World { plan: plan_with(Map()), dispatcher: Dispatcher.new(names, retry, "0") }
}

fn subjects() -> List<Subject> {
  items.flat_map(item => periods.map(((period, _)) => Subject { item, period }))
}

fn spot_at(place: Str) -> Spot {
  Spot.all.first_where(it => it.path == place) else panic("it's in the plan")
}

// ## What the model works out

fn World.is_open(self, period: Str) -> Bool { periods.any(it => it.0 == period and @time < it.1) }

fn World.cover(self, subject: Subject, spot: Spot) -> Cover { @ledger.cover(subject, spot.path) }

fn sum_of_villages(spot: Spot, amount: fn(Spot) -> Int) -> Int {
  Spot.all.sum(it => if it.parent == spot.path { amount(it) } else { 0 })
}

fn World.need(self, subject: Subject, spot: Spot) -> Int {
  max(@largest.get((subject, spot)) else 0, sum_of_villages(spot, it => @need(subject, it)))
}

// What has been accepted for a place and those inside it, or is in an unanswered order for them.
fn World.coming(self, subject: Subject, spot: Spot) -> Int {
  var coming = @cover(subject, spot).accepted
  for _, depot in @depots {
    if depot.order is some(order) and order.subject == subject and is_inside(order.place, spot) {
      coming += order.quantity
    }
  }

  coming
}

// All that's coming counts toward a place's own report. But a village's gap is only lessened by
// what's coming for the place itself, and never by a neighbor's surplus.
fn World.uncovered(self, subject: Subject, spot: Spot) -> Int {
  coming = @coming(subject, spot)
  for_itself = coming - sum_of_villages(spot, it => @coming(subject, it))
  inside = sum_of_villages(spot, it => @uncovered(subject, it)) - for_itself
  max(0, max((@largest.get((subject, spot)) else 0) - coming, inside))
}

// The most that could be sent to `target` toward a need of that place, or of one around it.
fn World.room(self, need: Unmet, target: Spot) -> Int {
  subject = need.subject
  if not is_inside(target.path, need.spot) { return 0 }
  own = @uncovered(subject, target) - sum_of_villages(target, it => @uncovered(subject, it))
  var room = min(own, need.quantity - @coming(subject, need.spot))
  for outer in Spot.all {
    if is_inside(target.path, outer) { room = min(room, @uncovered(subject, outer)) }
  }

  room
}

fn World.has_422_standing(self, depot: Depot, item: Str, place: Str) -> Bool {
  depot.declined_at.get((item, place)) is some(time) and @time < time + 10m
}

fn World.is_turned_down(self, depot: Depot, item: Str, spot: Spot) -> Bool {
  @has_422_standing(depot, item, spot.path) or depot.rejected.has((item, spot.path))
}

fn World.is_ruled_out(self, depot: Depot, item: Str, spot: Spot) -> Bool {
  @has_422_standing(depot, item, spot.path) or @time < (depot.short_until.get(item) else 0s)
}

// The place that would take this warehouse's goods if `target` were cut off.
fn World.detour(self, depot: Depot, subject: Subject, target: Spot) -> Spot? {
  around = Spot.all.filter(it => {
    it != target
      and is_inside(target.path, it)
      and @largest.has((subject, it))
      and not @is_turned_down(depot, subject.item, it)
  })

  around.max_by(it => it.path.size)
}

// Where this warehouse would be asked to take goods that are for `target`.
fn World.destination(self, depot: Depot, subject: Subject, target: Spot) -> Spot? {
  item = subject.item
  if not @is_turned_down(depot, item, target) { return target }
  is_cut_off = @depots.all((_, it) => @is_ruled_out(it, item, target))
  if not (is_cut_off and @has_422_standing(depot, item, target.path)) { return none }
  @detour(depot, subject, target)
}

// Whether this warehouse has declined `target`, and could supply it once the others have answered.
fn World.is_kept_for(
  self,
  depot: Depot,
  subject: Subject,
  target: Spot,
  is_untried_only: Bool,
) -> Bool {
  item = subject.item
  is_impatient = depot.keeping_since.get(item) is some(since) and @time >= since + 10m
  depot.declined_at.has((item, target.path))
    and @is_open(subject.period)
    and @detour(depot, subject, target) is some(to)
    and not (is_untried_only and depot.declined_at.has((item, to.path)))
    and @depots.all((_, it) => {
      @is_ruled_out(it, item, target)
        or not (@time < it.rests_until
          or it.is_in_doubt
          or it.rejected.has((item, target.path))
          or (is_impatient and it.got_nowhere))
    })
}

// The more urgent need may be in the queue, or out with another warehouse.
fn World.is_kept_for_more_urgent(self, depot: Depot, need: Unmet, is_untried_only: Bool) -> Bool {
  var ahead = List<(Subject, Spot)>()
  for other in @unmet {
    if Int(other.urgency) >= Int(need.urgency) { continue }
    for target in Spot.all {
      if @room(other, target) > 0 { ahead.push((other.subject, target)) }
    }
  }

  for _, other in @depots {
    if other.order is some(order)
        and not other.is_in_doubt
        and Int(order.urgency) < Int(need.urgency) {
      ahead.push((order.subject, spot_at(order.place)))
    }
  }

  ahead.any(((subject, target)) => {
    subject.item == need.subject.item and @is_kept_for(depot, subject, target, is_untried_only)
  })
}

// With `is_untried_only`, a place that the warehouse has ever declined doesn't count.
fn World.could_supply(
  self,
  depot: Depot,
  need: Unmet,
  target: Spot,
  is_untried_only: Bool,
) -> Bool {
  item = need.subject.item
  @room(need, target) > 0
    and @is_open(need.subject.period)
    and @time >= (depot.short_until.get(item) else 0s)
    and @destination(depot, need.subject, target) is some(to)
    and not (is_untried_only and depot.declined_at.has((item, to.path)))
}

fn is_below(spot: Spot, outer: Spot) -> Bool { spot != outer and is_inside(spot.path, outer) }

// The first of these needs that the warehouse could supply, and the place that its turn goes to.
fn World.first_of(self, needs: [Unmet], depot: Depot, is_untried_only: Bool) -> (Unmet, Spot)? {
  ready = needs.filter(need => Spot.all.any(it => @could_supply(depot, need, it, is_untried_only)))
  first = try ready.min_by(need => (Int(need.urgency), need.turn))
  inside = needs.filter(it => is_below(it.spot, first.spot))
  (first, @first_of(inside, depot, is_untried_only)?.1 else first.spot)
}

// Whether an order for `target` would take its urgency from a report that's for less than that
// place needs, while the item is kept for a need in that place which is more urgent than its own.
fn World.crowds_out(
  self,
  depot: Depot,
  subject: Subject,
  target: Spot,
  is_untried_only: Bool,
) -> Bool {
  needs = @unmet.filter(it => it.subject == subject and it.quantity > @coming(subject, it.spot))
  needs.any(outer => {
    inside = needs.filter(it => is_below(it.spot, outer.spot))
    own = inside.filter(it => is_inside(target.path, it.spot)).map(it => Int(it.urgency)).min()
      else Int(Urgency.routine)
    is_inside(target.path, outer.spot)
      and Int(outer.urgency) < own
      and outer.quantity - @coming(subject, outer.spot) < @uncovered(subject, outer.spot)
      and inside.any(
        need => Int(need.urgency) < own and Spot.all.any(it => {
          @room(need, it) > 0 and @is_kept_for(depot, subject, it, is_untried_only)
        })
      )
  })
}

fn World.first_for(self, subject: Subject, depot: Depot, is_untried_only: Bool) -> (Unmet, Spot)? {
  @first_of(@unmet.filter(it => it.subject == subject), depot, is_untried_only)
}

fn World.keeps_back(self, depot: Depot, need: Unmet, is_untried_only: Bool) -> Bool {
  @is_kept_for_more_urgent(depot, need, is_untried_only)
    or (@first_for(need.subject, depot, is_untried_only) is some((_, first))
      and @crowds_out(depot, need.subject, first, is_untried_only))
}

fn World.is_outranked(self, depot: Depot, need: Unmet, is_untried_only: Bool) -> Bool {
  item = need.subject.item
  @depots.any((_, other) => {
    other.order is some(order)
      and not other.is_in_doubt
      and order.subject.item == item
      and Int(order.urgency) < Int(need.urgency)
      and not (is_untried_only
        and [depot, other].all(it => it.declined_at.has((item, order.destination()))))
  })
}

fn World.could_take(self, depot: Depot, need: Unmet, target: Spot, is_untried_only: Bool) -> Bool {
  @could_supply(depot, need, target, is_untried_only)
    and not @is_outranked(depot, need, is_untried_only)
    and not @keeps_back(depot, need, is_untried_only)
}

fn World.choices(self, depot: Depot, is_untried_only: Bool) -> List<Unmet> {
  @unmet.filter(need => Spot.all.any(target => @could_take(depot, need, target, is_untried_only)))
}

fn World.is_turn_for_untried(self, depot: Depot) -> Bool {
  depot.has_just_declined_again and not @choices(depot, true).is_empty()
}

// Since when a free warehouse has been keeping each item back.
fn World.waits(self, depot: Depot) -> Map<Text, Duration> {
  var waits = Map<Text, Duration>()
  for subject in subjects() {
    for is_untried_only in [false, depot.has_just_declined_again] {
      (need, _) = @first_for(subject, depot, is_untried_only) else continue
      if depot.keeping_since.get(subject.item) is some(since) {
        waits[subject.item] = since
      } else if @keeps_back(depot, need, is_untried_only)
          and not @is_outranked(depot, need, is_untried_only) {
        waits[subject.item] = @time
      }
    }
  }

  waits
}

// Whether this order would have been kept back, had the warehouse only just begun to wait.
fn World.gives_up_for(self, depot: Depot, order: Order) -> Bool {
  is_untried_only = @is_turn_for_untried(depot)
  (need, _) = @first_for(order.subject, depot, is_untried_only) else panic("it was offered")
  @keeps_back(Depot { ..depot, keeping_since: Map() }, need, is_untried_only)
}

// When the warehouse accepted none of this item, if it still goes last.
fn Depot.put_last_at(self, item: Str, is_untried_only: Bool) -> Duration? {
  (time, orders) = try @lacking.get(item)
  if orders.count(was_declined => not (was_declined and is_untried_only)) < @lacking.size {
    time
  } else {
    none
  }
}

// Leaves out the items that go last, or if they all do, all but those that have waited longest.
fn Depot.front_of(self, needs: [Unmet], is_untried_only: Bool) -> List<Unmet> {
  usual = needs.filter(it => @put_last_at(it.subject.item, is_untried_only) is none)
  if not usual.is_empty() { return usual }
  longest = needs.filter_map(it => @put_last_at(it.subject.item, is_untried_only)).min()
  needs.filter(it => @put_last_at(it.subject.item, is_untried_only) == longest)
}

fn World.expect_best(self, depot: Depot, chosen: Order?) {
  is_untried_only = @is_turn_for_untried(depot)
  choices = depot.front_of(@choices(depot, is_untried_only), is_untried_only)
  expect (chosen is none) == choices.is_empty()
  order = chosen else return
  first = choices.map(need => (Int(need.urgency), need.turn)).min()
  target = spot_at(order.place)
  expect @first_for(order.subject, depot, is_untried_only)?.1 == target
  expect @destination(depot, order.subject, target)?.path == order.destination()

  limit = @limits.get(order.warehouse) else Int.max_value()

  // A request for both items ties with itself. A village may be sent less than there's room for,
  // since it may have asked for that in parts of different urgency.
  expect choices.any(need => {
    first == (Int(need.urgency), need.turn)
      and (need.subject, need.urgency) == (order.subject, order.urgency)
      and @could_take(depot, need, target, is_untried_only)
      and order.quantity <= min(limit, @room(need, target))
      and (target != need.spot or order.quantity == min(limit, @room(need, target)))
  })
}

fn total_inside(totals: Map<(Subject, Text), Int>, subject: Subject, spot: Spot) -> Int {
  Spot.all.sum(it => if is_inside(it.path, spot) {
    totals.get((subject, it.path)) else 0
  } else {
    0
  })
}

fn World.has_ended_any(self, subject: Subject) -> Bool {
  @sent.any(it => it.is_ended and it.needs.any(need => need.subject == subject))
}

fn World.expect_no_idle_goods(self, subject: Subject, spot: Spot) {
  cover = @cover(subject, spot)
  if cover.accepted <= (@largest.get((subject, spot)) else 0) { return }

  // A place that has more than it reported keeps nothing that its villages need. Beyond its largest
  // standing request, it has only taken goods from above to pass them on.
  kept = cover.accepted - sum_of_villages(spot, it => @cover(subject, it).accepted)
  expect kept == 0 or sum_of_villages(spot, it => @uncovered(subject, it)) == 0
  held = @held.filter(it => (it.subject, it.spot) == (subject, spot)).map(it => it.quantity)
  expect cover.from_above <= max(@largest.get((subject, spot)) else 0, held.max() else 0)
    or cover.from_above <= sum_of_villages(spot, it => @cover(subject, it).from_above)
}

fn World.expect_books_to_balance(self) {
  expect @ledger.unanswered
    == Map.of(@depots.filter_map((_, depot) => depot.order), order => (order.id, order))

  for subject in subjects() {
    for spot in Spot.all {
      cover = @cover(subject, spot)
      expect cover.accepted == total_inside(@shipped, subject, spot) + cover.from_above

      // Goods that came by way of a place above are freed if their need goes.
      expect cover.accepted >= total_inside(@accepted, subject, spot) or @has_ended_any(subject)
      expect cover.from_above >= 0
      expect spot.parent != "" or cover.from_above == 0
      expect cover.accepted >= sum_of_villages(spot, it => @cover(subject, it).accepted)
      expect @coming(subject, spot) <= @need(subject, spot) or @has_ended_any(subject)
      @expect_no_idle_goods(subject, spot)
    }
  }
}

// ## Steps, each of which is taken in both

fn World.now(self) -> Now { Now { calendar: start + @time, uptime: @time } }

fn World.ask(
  edit self,
  spot: Spot,
  period: Str,
  urgency: Urgency,
  wanted: Quantities,
  replaces: Size? = none,
) {
  if not @is_open(period) { return }
  var turn = @sent.size
  var request = Request {
    team: "red",
    id: "{turn}",
    place: spot.path,
    period,
    urgency,
    items: wanted,
  }

  if replaces is some(at) {
    request.replaces = "{at}"
    @end(at)
    earlier = @sent[at].needs[0]
    if earlier.spot == spot and earlier.subject.period == period { turn = earlier.turn }
  }

  @ledger.apply(:received(requests.check(request, @plan, start + @time)))
  needs = wanted.map((item, quantity) => {
    Unmet { subject: Subject { item, period }, spot, urgency, quantity, turn }
  })

  @held.extend(needs)
  @sent.push(Sent { needs })
}

fn World.end(edit self, at: Size) {
  @sent[at].is_ended = true
  @held_ends.extend(@sent[at].needs)
}

fn World.forget_met_needs(edit self) {
  @unmet = @unmet.filter(need => @cover(need.subject, need.spot).accepted < need.quantity)
}

// Takes in a report, at a time when its place has this much accepted.
fn World.hear(edit self, report: Unmet, accepted: Int) {
  Unmet { subject, spot, urgency, quantity, .. } = report
  @largest[(subject, spot)] = max(@largest.get((subject, spot)) else 0, quantity)
  if accepted >= quantity { return }
  same = @unmet.find_where(it => (it.subject, it.spot, it.urgency) == (subject, spot, urgency))
  match same {
    some(at) if @unmet[at].quantity <= accepted => @unmet[at] = report
    some(at) => @unmet[at].quantity = max(@unmet[at].quantity, quantity)
    none => @unmet.push(report)
  }
}

// Goes through a place's history again, as if only the standing requests had been sent.
fn World.hear_again(edit self, subject: Subject, spot: Spot) {
  @largest.swap_remove((subject, spot))
  @unmet.retain(it => (it.subject, it.spot) != (subject, spot))
  standing = @sent
    .filter(it => not it.is_ended)
    .flat_map(it => it.needs.filter(need => (need.subject, need.spot) == (subject, spot)))
  for report in standing.sorted_by(it => it.turn) {
    @hear(report, min(@accepted_at[(subject, report.turn)], @cover(subject, spot).accepted))
  }
}

fn World.merge(edit self) {
  for report in replace(edit @held, []) {
    if not @sent.any(it => not it.is_ended and it.needs.has(report)) { continue }
    accepted = @cover(report.subject, report.spot).accepted
    _ = @accepted_at.get_or_insert((report.subject, report.turn), accepted)
    @hear(report, accepted)
  }

  // A correction may add an item at its old turn.
  for ended in replace(edit @held_ends, []) {
    for item in items { @hear_again(Subject { ..ended.subject, item }, ended.spot) }
  }

  @ledger.apply(:merged)
  @dispatcher.make_charts(@ledger)
  @forget_met_needs()
}

fn World.wait(edit self, length: Duration) {
  @time += length
  for name in names {
    if @time >= @depots[name].last_rejected + 10m { @depots[name].rejected.clear() }
  }
}

fn World.call(edit self, name: Str) {
  depot = @depots[name]
  is_ready = not depot.is_being_called and @time >= depot.rests_until
  repeat = @dispatcher.start_repeat(name, @now())
  expect repeat == if is_ready { depot.order } else { none }

  order = @dispatcher.start_order(name, @ledger, @plan, @now())
  if is_ready and depot.order is none {
    @expect_best(depot, order)
    @depots[name].keeping_since = @waits(depot)
    if order is some(placed) { @depots[name].has_given_up = @gives_up_for(depot, placed) }
  } else {
    expect order is none
  }

  if order is some(placed) {
    expect placed.warehouse == name
    @ledger.apply(:ordered(placed))
    @depots[name].order = placed
  }

  if (repeat else order) is not none { @depots[name].is_being_called = true }
}

fn Depot.use_turn(edit self, order: Order, outcome: Outcome, time: Duration) {
  item = order.subject.item
  follows_422 = replace(edit @has_just_declined_again, false)
  if not @lacking.has(item) {
    was_declined = @declined_at.has((item, order.destination()))
    for other in @lacking.keys() { @lacking[other].1.push(was_declined) }
  } else if outcome is :not_taken(_) or (outcome is :rejected(pause) and pause >= 10m) {
    // After a repeated 422, the orders so far only stop counting for such turns.
    @lacking[item] = (time, if follows_422 { @lacking[item].1.map(_ => true) } else { [] })
  }
}

// A warehouse accepts no more than was ordered.
fn World.reply(edit self, name: Str, offer: Outcome) {
  if not @depots[name].is_being_called { return }
  order = copy (@depots[name].order else panic("a call has an order"))
  outcome: Outcome = if offer is :accepted(most) {
    :accepted(min(most, order.quantity))
  } else {
    offer
  }

  if @dispatcher.finish_call(name, outcome, @ledger, @now()) is some(answer) {
    @ledger.apply(answer)
  }

  named = (order.subject.item, order.destination())
  edit depot = @depots[name]
  depot.is_being_called = false
  if not (depot.is_in_doubt or outcome is :busy(_)) { depot.use_turn(order, outcome, @time) }

  depot.got_nowhere = match outcome {
    :busy(_) => depot.got_nowhere
    :declined => depot.declined_at.has(named)
    else => outcome == :accepted(0)
  }

  if outcome is :accepted(_) | :declined and not (depot.got_nowhere or depot.has_given_up) {
    depot.keeping_since.swap_remove(order.subject.item)
  }

  if outcome is :accepted(_) | :declined { depot.lacking.swap_remove(order.subject.item) }
  match outcome {
    :accepted(quantity) => {
      if quantity == 0 { depot.lacking[order.subject.item] = (@time, []) }
      @shipped.get_or_insert((order.subject, order.destination()), 0) += quantity
      @accepted.get_or_insert((order.subject, order.place), 0) += quantity
      if quantity < order.quantity { depot.short_until[order.subject.item] = @time + retry }
      depot.is_in_doubt = false
    }
    :declined => {
      depot.has_just_declined_again = depot.declined_at.has(named)
      depot.declined_at[named] = @time
      depot.is_in_doubt = false
    }
    :busy(pause) | :not_taken(pause) => depot.rests_until = @time + max(pause, retry)
    :rejected(pause) => {
      depot.rests_until = @time + max(pause, retry)
      if not depot.is_in_doubt {
        depot.rejected.add(named)
        depot.last_rejected = @time
      }
    }
    :unknown => {
      depot.rests_until = @time + retry
      depot.is_in_doubt = true
    }
  }

  if not depot.is_in_doubt { depot.order = none }
  @forget_met_needs()
}

fn World.restart(edit self) {
  @run_count += 1
  @dispatcher = Dispatcher.new(names, retry, "{@run_count}")
  for _, order in @ledger.unanswered { @dispatcher.resume(order) }
  for name in names {
    order = copy @depots[name].order
    @depots[name] = Depot { order, is_in_doubt: order is not none }
  }
}

fn pick<T: Copy>(edit rng: random.Rng, choices: [T]) -> T { choices[rng.below(choices.size)] }

// Restarts with a new plan, in which most warehouses have a limit.
fn World.change_limits(edit self, edit rng: random.Rng) {
  @limits.clear()
  for name in names {
    if rng.below(4) > 0 { @limits[name] = 1 + rng.below(15) }
  }

  @plan = plan_with(@limits)
  @restart()
}

fn draw_wanted(edit rng: random.Rng, spot: Spot) -> Quantities {
  var wanted = Quantities()
  most = if Spot.all.any(it => it.parent == spot.path) { 40 } else { 15 }
  for _ in 0..=rng.below(2) { wanted[pick(edit rng, items)] = 1 + rng.below(most) }
  wanted
}

// The steps are drawn here, and not as a list, so that every run is long and has the same mix.
fn World.take_any_step(edit self, edit rng: random.Rng) {
  name = pick(edit rng, names)
  match rng.below(20) {
    0..=3 => {
      spot = pick(edit rng, Spot.all)
      wanted = draw_wanted(edit rng, spot)
      @ask(spot, pick(edit rng, periods).0, pick(edit rng, Urgency.all), wanted)
    }
    4..=5 => @merge()
    6..=11 => @call(name)
    12..=14 => @reply(name, :accepted(pick(edit rng, [0, 3, 10, 100, 100])))
    15..=16 => {
      pause = pick(edit rng, [0s, 1m])
      outcomes = [Outcome.declined, :unknown, :busy(pause), :not_taken(pause), :rejected(pause)]
      @reply(name, pick(edit rng, outcomes))
    }
    17..=18 => @wait(pick(edit rng, [10s, 30s, 30s, 1m, 9m]))
    else => if rng.below(3) == 0 { @restart() }
  }
}

// The warehouses recover, and accept whatever they're asked for.
fn World.expect_recovery(edit self) {
  @merge()
  @restart()
  loop {
    for name in names { @call(name) }
    if @ledger.unanswered.is_empty() { break }
    for name in names { @reply(name, :accepted(plan.max_quantity)) }
  }

  @expect_books_to_balance()
  for subject in subjects() {
    if not @is_open(subject.period) { continue }
    for spot in Spot.all {
      surplus = @cover(subject, spot).accepted - @need(subject, spot)
      expect surplus == 0 or (surplus > 0 and @has_ended_any(subject))
    }
  }
}

test "each warehouse is offered the first need that it could take, and all are met in the end" (
  seed: u64,
) {
  var world = World.new(), rng = random.new(seed)
  for at in 0..200 {
    world.take_any_step(edit rng)
    if at % 5 == 4 { world.expect_books_to_balance() }
  }

  world.expect_recovery()
}

test "the model agrees in a flood, when the warehouses keep declining the same places" (seed: u64) {
  var world = World.new(), rng = random.new(seed)
  flooded = Spot.all.filter(_ => rng.below(3) > 0)
  for at in 0..150 {
    world.take_any_step(edit rng)
    name = pick(edit rng, names)
    if flooded.any(it => world.depots[name].order?.destination() == it.path) {
      world.reply(name, :declined)
    }

    world.call(name)
    if at % 5 == 4 { world.expect_books_to_balance() }
  }

  world.expect_recovery()
}

// ## Corrections and withdrawals

fn World.change_any_request(edit self, edit rng: random.Rng) {
  standing = List.filled_by(@sent.size, at => at).filter(at => not @sent[at].is_ended)
  if standing.is_empty() { return }
  at = pick(edit rng, standing)
  if rng.below(2) == 0 {
    @ledger.apply(:withdrawn(at))
    @end(at)
    return
  }

  earlier = copy @sent[at].needs[0]
  spot = if rng.below(4) == 0 { pick(edit rng, Spot.all) } else { earlier.spot }
  period = if rng.below(4) == 0 { pick(edit rng, periods).0 } else { earlier.subject.period }
  urgency = pick(edit rng, [earlier.urgency, Urgency.all[rng.below(3)]])
  @ask(spot, period, urgency, draw_wanted(edit rng, spot), replaces: at)
}

// How much of each item of each request its place has, and how much of that it has from above.
// That includes the requests that are being held, since their teams hear too.
fn World.promises(self) -> List<List<(Int, Int)>> {
  @sent.map(sent => sent.needs.map(need => {
    cover = @cover(need.subject, need.spot)
    (min(need.quantity, cover.accepted), min(need.quantity, cover.from_above))
  }))
}

fn World.expect_promises_kept(self, before: [List<(Int, Int)>]) {
  after = @promises()
  for at, promised in before {
    if @sent[at].is_ended { continue }
    for item, (accepted, from_above) in promised {
      expect after[at][item].0 >= accepted and after[at][item].1 >= from_above
    }
  }
}

fn World.take_step_in_flood(edit self, flooded: [Spot], edit rng: random.Rng) {
  @take_any_step(edit rng)
  if rng.below(5) == 0 { @change_any_request(edit rng) }

  // Every warehouse declines the flooded places, so that there are goods from above to free.
  name = pick(edit rng, names)
  @call(name)
  if flooded.any(it => @depots[name].order?.destination() == it.path) {
    @reply(name, :declined)
  } else if rng.below(2) == 0 {
    @reply(name, :accepted(100))
  }
}

test "the model agrees as teams correct and withdraw, and no standing request loses a promise" (
  seed: u64,
) {
  var world = World.new(), rng = random.new(seed)
  flooded = Spot.all.filter(it => it.parent != "" and rng.below(2) == 0)
  for at in 0..150 {
    promises = world.promises()
    world.take_step_in_flood(flooded, edit rng)
    world.expect_promises_kept(promises)
    if at % 5 == 4 { world.expect_books_to_balance() }
  }

  world.expect_recovery()
}

// ## A shortage in a flood

fn need_from(reports: [Unmet], spot: Spot) -> Int {
  own = reports.map(it => if it.spot == spot { it.quantity } else { 0 }).max() else 0
  max(own, sum_of_villages(spot, it => need_from(reports, it)))
}

// The warehouses are called, and answer, in any order, until there's nothing more to ask them.
fn World.hand_out(
  edit self,
  edit stock: Map<Text, Int>,
  is_declined: fn(Str, Spot) -> Bool,
  edit rng: random.Rng,
) {
  loop {
    name = pick(edit rng, names)
    if @depots[name].order is some(order) {
      if is_declined(name, spot_at(order.destination())) {
        @reply(name, :declined)
      } else {
        accepted = min(stock[name], order.quantity)
        stock[name] -= accepted
        @reply(name, :accepted(accepted))
      }
    }

    first = rng.below(names.size)
    for at in 0..names.size { @call(names[(first + at) % names.size]) }
    if @ledger.unanswered.is_empty() { return }
  }
}

fn World.merge_any_batch(edit self, edit rng: random.Rng) -> List<Unmet> {
  for _ in 0..6 {
    wanted: Quantities = Map.of_pairs([("blanket", 1 + rng.below(30))])
    @ask(pick(edit rng, Spot.all), "w2", pick(edit rng, Urgency.all), wanted)
  }

  reports = copy @held
  @merge()
  reports
}

fn expect_urgent_reports_met(edit rng: random.Rng, has_limits: Bool) {
  var world = World.new()
  if has_limits { world.change_limits(edit rng) }
  reports = world.merge_any_batch(edit rng)

  // Stock may come in only after every 422 has lapsed. Then it isn't promised to go round a
  // district that has been declined, so only villages are flooded.
  is_late = rng.below(3) == 0
  flooded = Spot.all.filter(spot => {
    rng.below(2) == 0 and not (is_late and Spot.all.any(it => it.parent == spot.path))
  })

  var stock = Map.of(names, name => (name, 0))
  if is_late {
    world.hand_out(edit stock, (_, spot) => flooded.has(spot), edit rng)
    world.wait(10m)
  }

  least = pick(edit rng, [Urgency.critical, :urgent])
  urgent = reports.filter(it => Int(it.urgency) <= Int(least))
  for _ in 0..need_from(urgent, :province) + need_from(urgent, :island) {
    stock[names[rng.below(2)]] += 1
  }

  world.hand_out(edit stock, (_, spot) => flooded.has(spot), edit rng)
  for report in urgent {
    if reports.any(it => is_inside(report.spot.path, it.spot) and not flooded.has(it.spot)) {
      expect world.cover(report.subject, report.spot).accepted >= report.quantity
    }
  }
}

test "stock that's just enough for the more urgent reports meets each that has a dry team near" (
  seed: u64,
) {
  var rng = random.new(seed)
  for _ in 0..10 { expect_urgent_reports_met(edit rng, has_limits: false) }
}

// No time passes, so it's not a lapsed 422 or the end of anyone's patience that frees them.
fn expect_reachable_reports_met(edit rng: random.Rng, has_limits: Bool) {
  var world = World.new(), stock = Map.of(names, name => (name, 1000))
  if has_limits { world.change_limits(edit rng) }
  reports = world.merge_any_batch(edit rng)
  reach = Map.of(names, name => (name, Spot.all.filter(_ => rng.below(3) == 0)))
  world.hand_out(edit stock, (name, spot) => not reach[name].has(spot), edit rng)

  dry = reports.filter(report => reach.any((_, spots) => spots.has(report.spot)))
  for report in reports {
    if dry.any(it => is_inside(report.spot.path, it.spot)) {
      expect world.cover(report.subject, report.spot).accepted >= report.quantity
    }
  }
}

test "warehouses that each reach different places never all wait for each other" (seed: u64) {
  var rng = random.new(seed)
  for _ in 0..10 { expect_reachable_reports_met(edit rng, has_limits: false) }
}

// ## Order limits

test "each warehouse is offered the first need, up to its limit, as the limits change" (seed: u64) {
  var world = World.new(), rng = random.new(seed)
  flooded = Spot.all.filter(_ => rng.below(3) == 0)
  for at in 0..120 {
    if at % 40 == 0 { world.change_limits(edit rng) }
    promises = world.promises()
    world.take_step_in_flood(flooded, edit rng)
    world.expect_promises_kept(promises)
    if at % 5 == 4 { world.expect_books_to_balance() }
  }

  world.expect_recovery()
}

test "when needs are split, the more urgent still get the stock, and nobody waits for ever" (
  seed: u64,
) {
  var rng = random.new(seed)
  for _ in 0..5 {
    expect_urgent_reports_met(edit rng, has_limits: true)
    expect_reachable_reports_met(edit rng, has_limits: true)
  }
}

// Returns whom each blanket of one warehouse's stock is for, where it's delivered, and how
// urgently.
fn World.units_from_north(edit self, stock: Int, flooded: [Spot]) -> List<(Text, Text, Urgency)> {
  @dispatcher = Dispatcher.new(["north"], retry, "0")
  @depots.retain((name, _) => name == "north")

  var units = List<(Text, Text, Urgency)>()
  loop {
    @call("north")
    order = copy (@depots["north"].order else return units)
    if flooded.has(spot_at(order.destination())) {
      @reply("north", :declined)
    } else {
      accepted = min(order.quantity, stock - units.size)
      units.grow_by(accepted, (order.place, order.destination(), order.urgency))
      @reply("north", :accepted(accepted))
    }
  }
}

test "a warehouse's stock goes to the same needs, in the same order, with or without a limit" (
  seed: u64,
) {
  var rng = random.new(seed), whole = World.new()
  _ = whole.merge_any_batch(edit rng)
  var split = copy whole
  split.change_limits(edit rng)

  (stock, flooded) = (rng.below(100), Spot.all.filter(_ => rng.below(3) == 0))
  expect split.units_from_north(stock, flooded) == whole.units_from_north(stock, flooded)
}
