// Decides which warehouse to call with which order, and when. Each has one order at a time.
part dispatch_charts

import ./access { Access, Declines, Stockist, no_declines, no_places }
import ./backlog {
  Backlog, Chart, Rank, Shortfall, Urgency, no_chart, nothing_waits_ahead, no_place_is_cut_off,
}
import ./ledger { Event, Ledger, Order, Subject }
import ./plan { Plan, is_within }

// How long a 422 stands. A warehouse's 400s and 413s all stand for this long after its last one.
const refusal_time = 10m

// How long an item is kept back for a warehouse that's getting nowhere. One that can get through
// its declined needs before their 422s lapse again has done so by then.
const patience = refusal_time

// Periods end by the calendar. Pauses go by `uptime`, so that setting the clock can't stretch them.
pub data Now { calendar: Moment, uptime: Duration }

// What came of one call to a warehouse.
pub type Outcome =
  | accepted(Int)               // from 0 to the quantity that was ordered
  | declined                    // it won't supply that item to that place
  | busy(pause: Duration)       // it's taking no calls just now, and asked for this pause
  | not_taken(pause: Duration)  // this call had no effect either, but the order may be why
  | rejected(pause: Duration)   // the same, but it's the order itself that's at fault
  | unknown                     // this call may have had an effect, or may yet have one

// An order that has no answer yet. It's in doubt once a call's outcome has been unknown.
data Open { order: Order, is_in_doubt: Bool, is_being_sent: Bool }

// Whether to go by the 422s that stand, or suppose that the warehouses yet to answer will decline.
type Outlook =
  | present
  | ahead
  | ahead_impatiently  // not counting on a warehouse that's getting nowhere

// What delays an order.
type Delay =
  | clear
  | behind_order  // a more urgent one is awaiting its first response
  | kept_back     // the item is wanted for a need that's about to be cut off
  | given_up      // the same, but the wait has been too long, so the order can go

// An item that a warehouse has accepted none of.
data Lack {
  since: Duration,
  other_orders: Int = 0,    // those that it has had since, for items that it didn't lack
  untried_orders: Int = 0,  // the ones among them that it hadn't declined before
}

// The first order for one item and period that a warehouse could deliver.
data Offer { subject: Subject, shortfall: Shortfall, delay: Delay, last_since: Duration? }

fn Offer.can_go(self) -> Bool { @delay is :clear | :given_up }

type Warehouse {
  open: Open? = none,
  rests_until: Duration = 0s,
  short_until: Map<Text, Duration> = Map(),  // for each item that it last ran short of
  lacks: Map<Text, Lack> = Map(),            // for each item whose last answer was to accept none
  declines: Map<Text, Declines> = Map(),     // for each item
  charts: Map<Subject, Chart> = Map(),       // of its declines, for each backlog of those items
  // Whether it has repeated a 422 for a place and item, and been too busy for any order since.
  has_declined_again: Bool = false,
  rejected: Map<Text, Set<Text>> = Map(),  // for each item, the places that got a 400 or a 413
  rejected_until: Duration = 0s,
  keeping_since: Map<Text, Duration> = Map(),  // for each item that it's keeping back
  has_given_up: Bool = false,  // whether its last order only went because it had waited too long
  is_getting_nowhere: Bool = false,  // whether its last answer repeated a 422, or accepted nothing
}

fn Warehouse.is_short(self, item: Str, now: Now) -> Bool {
  @short_until.get(item) is some(until) and now.uptime < until
}

// When the warehouse accepted none of an item, if that still goes behind the other items. Going by
// the clock alone, a slow warehouse could always be due to be asked for something that it lacks.
// Declined needs don't count for a turn that they can't have, or such items could take all of
// those.
fn Warehouse.last_since(self, item: Str, is_untried_only: Bool) -> Duration? {
  lack = try @lacks.get(item)
  count = if is_untried_only { lack.untried_orders } else { lack.other_orders }
  if count < @lacks.size { lack.since } else { none }
}

// Whether one item goes behind another, whatever their urgency. Of two that go last, the one that
// has waited longer goes first.
spec fn goes_behind(last_since: Duration?, other: Duration?) -> Bool {
  last_since is some(time) and (if other is some(earlier) { earlier < time })
}

spec fn Warehouse.puts_behind(self, item: Str, other: Str, is_untried_only: Bool) -> Bool {
  goes_behind(@last_since(item, is_untried_only), @last_since(other, is_untried_only))
}

// The places for which a 400 or a 413 stands.
fn Warehouse.rejections(self, item: Str, now: Now) -> read Set<Text> {
  if now.uptime < @rejected_until { @rejected.get(item) else no_places } else { no_places }
}

fn Warehouse.has_declined(self, order: Order) -> Bool {
  claim result == (@declined_until(order.subject.item, order.destination()) is not none)

  @declines.get(order.subject.item) is some(places) and places.has(order.destination())
}

// When the last 422 for this item and place stops standing, if there has been one.
spec fn Warehouse.declined_until(self, item: Str, place: Str) -> Duration? {
  if @declines.get(item) is some(places) { places.get(place) } else { none }
}

spec fn Warehouse.has_422_standing(self, item: Str, place: Str, now: Now) -> Bool {
  @declined_until(item, place) is some(until) and now.uptime < until
}

spec fn Warehouse.has_400_standing(self, item: Str, place: Str, now: Now) -> Bool {
  now.uptime < @rejected_until and @rejected.get(item) is some(places) and places.has(place)
}

// Whether a 422, a 400 or a 413 stands.
spec fn Warehouse.has_turned_down(self, item: Str, place: Str, now: Now) -> Bool {
  @has_422_standing(item, place, now) or @has_400_standing(item, place, now)
}

// Whether it has a 422 standing or is short of the item, or else its answer is worth waiting for.
spec fn Warehouse.rules_out(self, item: Str, place: Str, outlook: Outlook, now: Now) -> Bool {
  @has_422_standing(item, place, now)
    or (@short_until.get(item) is some(until) and now.uptime < until)
    or not (outlook is :present
      or now.uptime < @rests_until
      or (@open is some(open) and open.is_in_doubt)
      or @has_400_standing(item, place, now)
      or (outlook is :ahead_impatiently and @is_getting_nowhere))
}

fn Warehouse.decline(edit self, order: Order, now: Now) {
  @has_declined_again = @has_declined(order)
  @declines.get_or_insert(order.subject.item, Map())[order.destination()] =
    now.uptime + refusal_time
}

fn Warehouse.reject(edit self, order: Order, now: Now) {
  if now.uptime >= @rejected_until { @rejected.clear() }
  @rejected.get_or_insert(order.subject.item, Set()).add(order.destination())
  @rejected_until = now.uptime + refusal_time
}

// Nobody waits for a warehouse that's paused, down or in doubt.
fn Warehouse.is_waited_for(self, outlook: Outlook, now: Now) -> Bool {
  (outlook is :ahead or (outlook is :ahead_impatiently and not @is_getting_nowhere))
    and now.uptime >= @rests_until
    and not (@open is some(open) and open.is_in_doubt)
}

fn Warehouse.outlook(self, item: Str, now: Now) -> Outlook {
  claim result
    == if @keeping_since.get(item) is some(since) and now.uptime >= since + 10m {
      Outlook.ahead_impatiently
    } else {
      Outlook.ahead
    }

  since = @keeping_since.get(item) else return :ahead
  if now.uptime < since + patience { :ahead } else { :ahead_impatiently }
}

// An item's wait starts when it's first kept back, and ends if there's no order for it to delay.
fn Warehouse.time_waits(edit self, offers: [Offer], now: Now) {
  @keeping_since.retain((item, _) => offers.any(offer => offer.subject.item == item))
  for offer in offers {
    if offer.delay is :kept_back and not @keeping_since.has(offer.subject.item) {
      @keeping_since[offer.subject.item] = now.uptime
    }
  }
}

fn Warehouse.note_progress(edit self, order: Order, outcome: Outcome) {
  @is_getting_nowhere = outcome is :accepted(0) or (outcome is :declined and @has_declined(order))

  // If an order that it gave up for ended the wait, the next would have to wait all over again.
  if outcome is :accepted(_) | :declined and not @is_getting_nowhere and not @has_given_up {
    @keeping_since.swap_remove(order.subject.item)
  }
}

fn Warehouse.note_lack(edit self, item: Str, outcome: Outcome, now: Now) {
  if outcome is :accepted(0) {
    @lacks[item] = Lack { since: now.uptime }
  } else if outcome is :accepted(_) | :declined {
    @lacks.swap_remove(item)
  }
}

// Whether an order was refused, and could be offered again as soon as the pause is over.
fn comes_straight_back(outcome: Outcome, retry: Duration) -> Bool {
  outcome is :not_taken(_) or (outcome is :rejected(pause) and max(pause, retry) >= refusal_time)
}

// Uses up the turn of an item, if it's one that the warehouse lacks.
fn Warehouse.put_last_again(edit self, item: Str, now: Now) {
  edit lack = @lacks.get(item) else return

  // The turn after a repeated 422 passes over the item's declined needs, so they keep theirs.
  other_orders = if @has_declined_again { lack.other_orders } else { 0 }
  lack = Lack { since: now.uptime, other_orders }
}

fn Warehouse.count_order(edit self, order: Order) {
  if @lacks.has(order.subject.item) { return }
  is_untried = not @has_declined(order)
  for _, edit lack in @lacks {
    lack.other_orders += 1
    if is_untried { lack.untried_orders += 1 }
  }
}

pub type Dispatcher {
  warehouses: Map<Text, Warehouse>,
  retry: Duration,
  id_prefix: Text,
  order_count: Int = 0,
}

// `id_prefix` has to be new in every run, so that no two orders share an id.
pub fn Dispatcher.new(names: [Text], retry: Duration, id_prefix: Str) -> Dispatcher {
  claim every ledger: Ledger { result.has_charted(ledger) }

  Dispatcher { warehouses: Map.of(names, name => (name, Warehouse {})), retry, id_prefix }
}

pub fn Dispatcher.pause_end(self, name: Str) -> Duration { @warehouses[name].rests_until }

// Whether every order that was in doubt still is, except perhaps at one warehouse.
spec fn keeps_doubts(before: Dispatcher, after: Dispatcher, apart_from: Str?) -> Bool {
  every name, warehouse in before.warehouses {
    if warehouse.open is some(open) and open.is_in_doubt and apart_from != name {
      after.warehouses.get(name) is some(later)
        and later.open is some(still)
        and still.order == open.order
        and still.is_in_doubt
    }
  }
}

// Whether every 422 is remembered, no turn after a repeated one is over, and every item that's
// lacked has just as long to wait.
spec fn keeps_turns(before: Dispatcher, after: Dispatcher) -> Bool {
  every name, warehouse in before.warehouses {
    after.warehouses.get(name) is some(later)
      and later.declines == warehouse.declines
      and later.has_declined_again == warehouse.has_declined_again
      and later.lacks == warehouse.lacks
  }
}

// Whether every warehouse has a 422 standing for this place and item, or is short of the item.
spec fn Dispatcher.is_cut_off(self, item: Str, place: Str, now: Now) -> Bool {
  every _, warehouse in @warehouses {
    warehouse.has_422_standing(item, place, now)
      or (warehouse.short_until.get(item) is some(until) and now.uptime < until)
  }
}

// Takes over an order that an earlier run may have sent.
pub fn Dispatcher.resume(edit self, order: Order) {
  claim @warehouses[order.warehouse].open == Open { order, is_in_doubt: true, is_being_sent: false }
  claim keeps_doubts(old self, self, apart_from: order.warehouse)
  claim every ledger: Ledger {
    if (old self).has_charted(ledger) { @has_charted(ledger) }
  }

  @warehouses[order.warehouse].open = Open { order, is_in_doubt: true, is_being_sent: false }
}

// Returns the order in doubt that this warehouse should now be sent again.
pub fn Dispatcher.start_repeat(edit self, name: Str, now: Now) -> Order? {
  claim keeps_doubts(old self, self, apart_from: none)
  claim keeps_turns(old self, self)
  claim every ledger: Ledger {
    if (old self).has_charted(ledger) { @has_charted(ledger) }
  }

  // It's the very same order, and it stays in doubt.
  claim if result is some(order) {
    (old @warehouses)[name].open is some(before)
      and before.order == order
      and @warehouses[name].open == Open { ..before, is_being_sent: true }
  }

  edit warehouse = @warehouses[name]
  edit open = warehouse.open else return none
  if open.is_being_sent or now.uptime < warehouse.rests_until { return none }
  open.is_being_sent = true
  open.order
}

fn Dispatcher.access(
  self,
  warehouse: Warehouse,
  item: Str,
  now: Now,
  is_untried_only: Bool,
  outlook: Outlook = :present,
) -> Access {
  claim every place: Text {
    is_closed = warehouse.has_turned_down(item, place, now)
    result.is_closed(place) == is_closed
      and result.allows(place)
        == not (is_closed
          or (is_untried_only and warehouse.declined_until(item, place) is not none))
      and result.is_cut_off(place)
        == if outlook is :present {
          warehouse.has_422_standing(item, place, now) and @is_cut_off(item, place, now)
        } else {
          warehouse.declined_until(item, place) is not none
            and every _, other in @warehouses { other.rules_out(item, place, outlook, now) }
        }
  }

  claim result.is_looking_ahead == (outlook is not :present) and result.uptime == now.uptime
  claim identical(result.declines, warehouse.declines.get(item) else no_declines)

  var stocked = List<Stockist>()
  for _, other in @warehouses {
    invariant every place: Text {
      (every it in stocked { it.rules_out(place, now.uptime) }) == every name, it in @warehouses {
        _rest.has(name) or it.rules_out(item, place, outlook, now)
      }
    }

    if other.is_short(item, now) { continue }
    stocked.push(Stockist {
      declines: other.declines.get(item) else no_declines,
      rejected: other.rejections(item, now),
      is_waited_for: other.is_waited_for(outlook, now),
    })
  }

  Access {
    uptime: now.uptime,
    declines: warehouse.declines.get(item) else no_declines,
    rejected: warehouse.rejections(item, now),
    is_untried_only,
    is_looking_ahead: outlook is not :present,
    stocked,
  }
}

// Whether `ahead` reaches a need for this item that's more urgent than this. It may be for any open
// period, and be in the queue or in an order that's awaiting its first response.
spec fn Dispatcher.is_wanted_above(
  self,
  item: Str,
  urgency: Urgency,
  ahead: Access,
  ledger: Ledger,
  plan: Plan,
  now: Now,
) -> Bool {
  any subject, backlog in ledger.backlogs {
    subject.item == item
      and plan.is_open(subject.period, now.calendar)
      and (backlog.is_waiting_above(urgency, ahead) or any _, other in @warehouses {
        other.open is some(open)
          and not open.is_in_doubt
          and open.order.subject == subject
          and open.order.urgency.level > urgency.level
          and backlog.reaches(open.order.place, ahead)
      })
  }
}

// The places that a warehouse has declined, and should keep the item for.
spec fn Dispatcher.kept_for(
  self,
  warehouse: Warehouse,
  item: Str,
  now: Now,
  is_untried_only: Bool,
) -> Access {
  @access(warehouse, item, now, is_untried_only, warehouse.outlook(item, now))
}

// Whether a report with this rank is waiting for goods that the warehouse may be asked for. Its
// period is open, the warehouse hasn't just run short of the item and isn't keeping it back, the
// goods have a route, and no more urgent order for the item is awaiting its first response, apart
// from those that a turn for the untried places doesn't wait for.
spec fn Dispatcher.could_take(
  self,
  warehouse: Warehouse,
  subject: Subject,
  rank: Rank,
  ledger: Ledger,
  plan: Plan,
  now: Now,
  is_untried_only: Bool,
) -> Bool {
  ahead = @kept_for(warehouse, subject.item, now, is_untried_only)
  access = @access(warehouse, subject.item, now, is_untried_only)
  ledger.backlogs.get(subject) is some(backlog)
    and backlog.is_waiting(rank, access)
    and not @is_wanted_above(subject.item, rank.urgency, ahead, ledger, plan, now)
    and not (backlog.next(access, warehouse.chart(subject)) is some(first)
      and backlog.would_crowd_out(first.place, ahead))
    and plan.period_ends.get(subject.period) is some(end)
    and now.calendar < end
    and now.uptime >= (warehouse.short_until.get(subject.item) else now.uptime)
    and every _, other in @warehouses {
      if other.open is some(open) and open.order.subject.item == subject.item {
        open.is_in_doubt
          or open.order.urgency.level <= rank.urgency.level
          or (is_untried_only
            and warehouse.has_declined(open.order)
            and other.has_declined(open.order))
      }
    }
}

// Returns the new order that this warehouse should now be sent. It has to be recorded first.
pub fn Dispatcher.start_order(
  edit self,
  name: Str,
  ledger: Ledger,
  plan: Plan,
  now: Now,
) -> Order? {
  spec before = (old @warehouses)[name]
  spec is_free = before.open is none and now.uptime >= before.rests_until

  proved require @has_charted(ledger)
  claim @has_charted(ledger)
  claim keeps_doubts(old self, self, apart_from: none)
  claim keeps_turns(old self, self)

  // A free warehouse is offered a need that's at least as urgent as any that it could take. If it
  // has just declined a place again, that's among the places that it has never declined, unless it
  // could take none of those. It may only pass over an item that it lacks, and only for another.
  spec is_untried = before.has_declined_again and result is some(it) and not before.has_declined(it)
  claim every subject, _ in ledger.backlogs {
    every rank: Rank {
      if is_free and (old self).could_take(before, subject, rank, ledger, plan, now, is_untried) {
        result is some(order)
          and (order.urgency.level >= rank.urgency.level
            or before.puts_behind(subject.item, order.subject.item, is_untried))
      }
    }
  }

  // An item that goes last never keeps it from another that it could take.
  claim every subject, _ in ledger.backlogs {
    every rank: Rank {
      if result is some(order)
          and (old self).could_take(before, subject, rank, ledger, plan, now, is_untried) {
        not before.puts_behind(order.subject.item, subject.item, is_untried)
      }
    }
  }

  claim every subject, _ in ledger.backlogs {
    every rank: Rank {
      if is_free
          and before.has_declined_again
          and (old self).could_take(before, subject, rank, ledger, plan, now, true) {
        is_untried
      }
    }
  }

  // An order never displaces an open one, is for a period that hasn't ended, and is needed.
  claim if result is some(order) {
    is_free
      and @warehouses[name].open == Open { order, is_in_doubt: false, is_being_sent: true }
      and order.warehouse == name
      and plan.is_open(order.subject.period, now.calendar)
      and order.quantity > 0
      and ledger.backlogs[order.subject].has_room_for(order.place, order.quantity)
  }

  // It's for no more than this warehouse's limit. It's for all of its queue's first shortfall, or
  // else for exactly that limit.
  claim if result is some(order) {
    limit = plan.order_limits.get(name)
    order.quantity <= (limit else order.quantity) and any is_untried_only: Bool {
      access = (old self).access(before, order.subject.item, now, is_untried_only)
      ledger.backlogs[order.subject].next(access, before.chart(order.subject)) is some(first)
        and first.place == order.place
        and first.rank.urgency == order.urgency
        and order.quantity == min(first.quantity, limit else first.quantity)
    }
  }

  // It never names a place that this warehouse's answer still stands for.
  claim if result is some(order) {
    not before.has_turned_down(order.subject.item, order.destination(), now)
  }

  // Nothing goes by way of another place while any warehouse could be asked to deliver it directly.
  // That place is the nearest around it which has a report, and which this one hasn't turned down.
  claim if result is some(order) and order.by_way_of is some(outer) {
    backlog = ledger.backlogs[order.subject]
    (old self).is_cut_off(order.subject.item, order.place, now)
      and before.has_422_standing(order.subject.item, order.place, now)
      and is_within(order.place, outer)
      and backlog.reported(outer) > 0
      and every other: Text {
        if is_within(order.place, other) and backlog.reported(other) > 0 {
          is_within(outer, other) or before.has_turned_down(order.subject.item, other, now)
        }
      }
  }

  // It takes no stock from a more urgent need that this warehouse could supply by way of a
  // district. After a repeated 422, that needn't count a district which it has declined too.
  claim if result is some(order) {
    any is_untried_only: Bool {
      ahead = (old self).kept_for(before, order.subject.item, now, is_untried_only)
      (before.has_declined_again or not is_untried_only)
        and not (old self).is_wanted_above(
          order.subject.item, order.urgency, ahead, ledger, plan, now,
        )
    }
  }

  // It carries the urgency of the need that it's for, and no need that it could take is ahead.
  claim if result is some(order) {
    any served: Rank {
      served.urgency == order.urgency
        and ledger.backlogs[order.subject].is_toward_demand(order.place, order.quantity, served)
        and every subject, _ in ledger.backlogs {
          every rank: Rank {
            if (old self).could_take(before, subject, rank, ledger, plan, now, is_untried) {
              served.is_no_later_than(rank)
                or before.puts_behind(subject.item, order.subject.item, is_untried)
            }
          }
        }
    }
  }

  warehouse = @warehouses[name]
  if warehouse.open is not none or now.uptime < warehouse.rests_until { return none }

  // There may be so many declined places that some 422 has always lapsed, so they take turns with
  // the others.
  untried: List<Offer> = if warehouse.has_declined_again {
    @offers(warehouse, ledger, plan, now, is_untried_only: true)
  } else {
    []
  }

  offers = @offers(warehouse, ledger, plan, now, is_untried_only: false)
  @warehouses[name].time_waits(untried + offers, now)
  Offer { subject, shortfall, delay, .. } = try (first_of(untried) else first_of(offers))
  spec served = shortfall.rank
  @order_count += 1
  order = Order {
    id: "{@id_prefix}-{@order_count}",
    warehouse: name,
    subject,
    place: shortfall.place,
    quantity: plan.load_for(name, shortfall.quantity),  // The rest stays in the queue.
    urgency: shortfall.rank.urgency,
    by_way_of: if shortfall.destination == shortfall.place { none } else { shortfall.destination },
  }

  // This names the rank that the last claim is about.
  prove every rival, _ in ledger.backlogs {
    every rank: Rank {
      is_turn = before.has_declined_again and not before.has_declined(order)
      if (old self).could_take(before, rival, rank, ledger, plan, now, is_turn) {
        served.is_no_later_than(rank) or before.puts_behind(rival.item, order.subject.item, is_turn)
      }
    }
  }

  @warehouses[name].open = Open { order, is_in_doubt: false, is_being_sent: true }
  @warehouses[name].has_given_up = delay is :given_up
  order
}

// Across all items and periods, the most urgent goes first, and then the oldest, unless its item
// goes last.
fn first_of(offers: [Offer]) -> Offer? {
  claim if result is some(chosen) { chosen.can_go() and offers.has(chosen) }
  claim every offer in offers {
    if offer.can_go() {
      result is some(chosen)
        and not goes_behind(chosen.last_since, offer.last_since)
        and (chosen.shortfall.rank.is_no_later_than(offer.shortfall.rank)
          or goes_behind(offer.last_since, chosen.last_since))
    }
  }

  offers.filter(offer => offer.can_go()).min_by(offer => {
    (offer.last_since is not none, offer.last_since else 0s, offer.shortfall.rank.key())
  })
}

fn Dispatcher.offers(
  self,
  warehouse: Warehouse,
  ledger: Ledger,
  plan: Plan,
  now: Now,
  is_untried_only: Bool,
) -> List<Offer> {
  proved require warehouse.has_charted(ledger)
  claim every subject, _ in ledger.backlogs {
    every rank: Rank {
      if @could_take(warehouse, subject, rank, ledger, plan, now, is_untried_only) {
        any offer in result {
          offer.can_go()
            and offer.subject == subject
            and offer.shortfall.rank.is_no_later_than(rank)
        }
      }
    }
  }

  claim every offer in result {
    @is_due(offer, warehouse, ledger, plan, now, is_untried_only)
  }

  contested = @contested_items(warehouse, ledger, now)
  ledger.backlogs.filter_map((subject, backlog) => {
    @offer(warehouse, subject, backlog, contested, ledger, plan, now, is_untried_only)
  })
}

// Whether an offer is for its queue's first shortfall, and only goes if nothing is kept back.
spec fn Dispatcher.is_due(
  self,
  offer: Offer,
  warehouse: Warehouse,
  ledger: Ledger,
  plan: Plan,
  now: Now,
  is_untried_only: Bool,
) -> Bool {
  Offer { subject, shortfall, last_since, .. } = offer
  access = @access(warehouse, subject.item, now, is_untried_only)
  ahead = @kept_for(warehouse, subject.item, now, is_untried_only)
  plan.is_open(subject.period, now.calendar)
    and last_since == warehouse.last_since(subject.item, is_untried_only)
    and shortfall.quantity > 0
    and ledger.backlogs.get(subject) is some(backlog)
    and backlog.is_route(shortfall.place, shortfall.destination, access)
    and backlog.has_room_for(shortfall.place, shortfall.quantity)
    and backlog.is_toward_demand(shortfall.place, shortfall.quantity, shortfall.rank)
    and backlog.next(access, warehouse.chart(subject)) == shortfall
    and not (offer.can_go()
      and @is_wanted_above(subject.item, shortfall.rank.urgency, ahead, ledger, plan, now))
}

fn Dispatcher.offer(
  self,
  warehouse: Warehouse,
  subject: Subject,
  backlog: Backlog,
  contested: Set<Text>,
  ledger: Ledger,
  plan: Plan,
  now: Now,
  is_untried_only: Bool,
) -> Offer? {
  proved require warehouse.has_charted(ledger)
  proved require ledger.backlogs.get(subject) is some(it) and identical(it, backlog)
  proved require if @is_contested(warehouse, subject.item, ledger, now) {
    contested.has(subject.item)
  }

  claim every rank: Rank {
    if @could_take(warehouse, subject, rank, ledger, plan, now, is_untried_only) {
      result is some(offer)
        and offer.can_go()
        and offer.subject == subject
        and offer.shortfall.rank.is_no_later_than(rank)
    }
  }

  claim if result is some(offer) {
    @is_due(offer, warehouse, ledger, plan, now, is_untried_only)
  }

  if not plan.is_open(subject.period, now.calendar) { return none }
  if warehouse.is_short(subject.item, now) { return none }
  access = @access(warehouse, subject.item, now, is_untried_only)
  shortfall = try backlog.next(access, warehouse.chart(subject))
  delay = @delay_for(warehouse, subject, shortfall, contested, ledger, plan, now, is_untried_only)
  last_since = warehouse.last_since(subject.item, is_untried_only)
  Offer { subject, shortfall, delay, last_since }
}

fn Dispatcher.delay_for(
  self,
  warehouse: Warehouse,
  subject: Subject,
  shortfall: Shortfall,
  contested: Set<Text>,
  ledger: Ledger,
  plan: Plan,
  now: Now,
  is_untried_only: Bool,
) -> Delay {
  spec kept_for = @kept_for(warehouse, subject.item, now, is_untried_only)

  proved require warehouse.has_charted(ledger) and ledger.backlogs.has(subject)
  proved require if @is_contested(warehouse, subject.item, ledger, now) {
    contested.has(subject.item)
  }

  claim (result is :clear | :given_up)
    == not (@must_wait(warehouse, subject.item, shortfall, is_untried_only)
      or @is_wanted_above(subject.item, shortfall.rank.urgency, kept_for, ledger, plan, now)
      or ledger.backlogs[subject].would_crowd_out(shortfall.place, kept_for))

  if @must_wait(warehouse, subject.item, shortfall, is_untried_only) { return :behind_order }
  if not contested.has(subject.item) {
    proof nothing_is_kept_back(self, subject.item, kept_for, ledger, plan, now)
    return :clear
  }

  outlook = warehouse.outlook(subject.item, now)
  ahead = @access(warehouse, subject.item, now, is_untried_only, outlook)
  if @keeps_back(warehouse, subject, shortfall, ahead, ledger, plan, now) { return :kept_back }
  if outlook is :ahead { return :clear }

  patient = @access(warehouse, subject.item, now, is_untried_only, :ahead)
  if @keeps_back(warehouse, subject, shortfall, patient, ledger, plan, now) {
    :given_up
  } else {
    :clear
  }
}

// A more urgent order for the same item may come back unfilled in a moment, and should then find
// the other warehouses' stock still there. An order in doubt may take hours, so it delays nobody.
// Nor does one that both warehouses have declined before delay a turn for the untried places,
// since there may always be such an order out.
fn Dispatcher.must_wait(
  self,
  warehouse: Warehouse,
  item: Str,
  shortfall: Shortfall,
  is_untried_only: Bool,
) -> Bool {
  @warehouses.any((_, other) => {
    other.open is some(open)
      and not open.is_in_doubt
      and open.order.subject.item == item
      and open.order.urgency.level > shortfall.rank.urgency.level
      and not (is_untried_only
        and warehouse.has_declined(open.order)
        and other.has_declined(open.order))
  })
}

// Whether a warehouse's stock is wanted for a more urgent need, which it has declined and could
// supply by way of another place. That need may be in the queue, or out with another warehouse.
fn Dispatcher.keeps_back(
  self,
  warehouse: Warehouse,
  subject: Subject,
  shortfall: Shortfall,
  ahead: Access,
  ledger: Ledger,
  plan: Plan,
  now: Now,
) -> Bool {
  spec is_wanted = @is_wanted_above(subject.item, shortfall.rank.urgency, ahead, ledger, plan, now)

  proved require warehouse.has_charted(ledger)
    and ledger.backlogs.has(subject)
    and ahead.is_looking_ahead
  proved require identical(ahead.declines, warehouse.declines.get(subject.item) else no_declines)
  claim result == (is_wanted or ledger.backlogs[subject].would_crowd_out(shortfall.place, ahead))

  if ahead.rules_out_detours() {
    proof nothing_is_kept_back(self, subject.item, ahead, ledger, plan, now)
    return false
  }

  urgency = shortfall.rank.urgency
  is_outranked = plan.period_ends.any((period, end) => {
    rival = Subject { item: subject.item, period }
    now.calendar < end
      and ledger.backlogs.get(rival) is some(backlog)
      and (backlog.has_waiting_above(urgency, ahead, warehouse.chart(rival))
        or @warehouses.any((_, other) => {
          other.open is some(open)
            and not open.is_in_doubt
            and open.order.subject == rival
            and open.order.urgency.level > urgency.level
            and backlog.reaches(open.order.place, ahead)
        }))
  })

  is_outranked
    or ledger.backlogs[subject].crowds_out(shortfall.place, ahead, warehouse.chart(subject))
}

// Returns how much of an order the warehouse has accepted, or none if that isn't known.
fn resolution(outcome: Outcome, is_in_doubt: Bool) -> Int? {
  match outcome {
    :accepted(quantity) => quantity
    :declined => 0
    // That this call had no effect says nothing about an earlier one.
    :busy(_) | :not_taken(_) | :rejected(_) => if is_in_doubt { none } else { 0 }
    :unknown => none
  }
}

// Takes the outcome of the call to this warehouse, and returns the answer to record, if it's one.
pub fn Dispatcher.finish_call(
  edit self,
  name: Str,
  outcome: Outcome,
  ledger: Ledger,
  now: Now,
) -> Event? {
  spec before = (old @warehouses)[name].open
  spec had_no_effect = outcome is :busy(_) | :not_taken(_) | :rejected(_)

  proved require @has_charted(ledger)
  claim @has_charted(ledger)
  claim keeps_doubts(old self, self, apart_from: name)

  // An unknown outcome leaves the order in doubt, and only the warehouse's own answer ends that.
  claim if before is some(open) and (outcome is :unknown or (open.is_in_doubt and had_no_effect)) {
    result is none
      and @warehouses[name].open
        == Open { order: open.order, is_in_doubt: true, is_being_sent: false }
  }

  claim if before is some(open) and outcome is :accepted(quantity) {
    result == Event.answered(open.order.id, quantity)
  }

  // An order that plainly wasn't taken goes back whole.
  claim if before is some(open)
      and (outcome is :declined or (not open.is_in_doubt and had_no_effect)) {
    result == Event.answered(open.order.id, 0)
  }

  // An order that finds the warehouse busy uses up no turn, and leaves no trace but the pause.
  claim if outcome is :busy(pause) {
    after = @warehouses[name]
    rests_until = max(now.uptime + @retry, now.uptime + pause)
    keeps_turns(old self, self)
      and identical(after, Warehouse { ..(old @warehouses)[name], open: after.open, rests_until })
  }

  // A 404 or the like loses ground to the items that it lacks. If it's for one of them, that one
  // goes last again. Otherwise it counts for each of them.
  claim if outcome is :not_taken(_) and before is some(open) and not open.is_in_doubt {
    earlier = (old @warehouses)[name]
    if earlier.lacks.has(open.order.subject.item) {
      @warehouses[name].last_since(open.order.subject.item, earlier.has_declined_again)
        == now.uptime
    } else {
      every item, lack in earlier.lacks {
        @warehouses[name].lacks.get(item) is some(later) and later.other_orders > lack.other_orders
      }
    }
  }

  // A 422 for a place and item that it had declined before gives the others the next turn. Any
  // other outcome ends that turn.
  claim if outcome is not :busy(_) and before is some(open) {
    @warehouses[name].has_declined_again
      == (outcome is :declined and (old @warehouses)[name].has_declined(open.order))
  }

  // A 422 stands for 10 minutes, for the item and the place that its order named. No other answer
  // ends or extends it.
  claim every other, warehouse in old @warehouses {
    every item: Text {
      every place: Text {
        is_declined = outcome is :declined
          and other == name
          and before is some(open)
          and open.order.subject.item == item
          and open.order.destination() == place
        ends = @warehouses[other].declined_until(item, place)
        if is_declined {
          ends == now.uptime + 10m
        } else {
          ends == warehouse.declined_until(item, place)
        }
      }
    }
  }

  until = now.uptime + @retry
  edit warehouse = @warehouses[name]
  Open { order, is_in_doubt, .. } = warehouse.open.take() else panic("only an open order is sent")
  if outcome is not :busy(_) {
    if not is_in_doubt { warehouse.count_order(order) }  // A repeat isn't another order.
    if comes_straight_back(outcome, @retry) { warehouse.put_last_again(order.subject.item, now) }
    warehouse.has_declined_again = false
    warehouse.note_progress(order, outcome)
    warehouse.note_lack(order.subject.item, outcome, now)
  }

  match outcome {
    :accepted(quantity) => if quantity < order.quantity {
      warehouse.short_until[order.subject.item] = until
    }
    :declined => {
      warehouse.decline(order, now)
      mark_charts(
        edit warehouse.charts,
        warehouse.declines,
        order.subject.item,
        order.destination(),
        ledger,
      )
    }
    :busy(pause) | :not_taken(pause) => warehouse.rests_until = max(until, now.uptime + pause)
    :rejected(pause) => {
      warehouse.rests_until = max(until, now.uptime + pause)
      if not is_in_doubt { warehouse.reject(order, now) }
    }
    :unknown => warehouse.rests_until = until
  }

  if resolution(outcome, is_in_doubt) is some(accepted) { return :answered(order.id, accepted) }
  warehouse.open = Open { order, is_in_doubt: true, is_being_sent: false }
  none
}
