// What the dispatcher remembers of one warehouse, and what it learns from each call.
part of dispatch

// How long a 422 stands. A warehouse's 400s and 413s all stand for this long after its last one.
const refusal_time = 10m

// How long an item is kept back for a warehouse that's getting nowhere. One that can get through
// its declined needs before their 422s lapse again has done so by then.
const patience = refusal_time

// An order that has no answer yet. It's in doubt once a call's outcome has been unknown.
data Open { order: Order, is_in_doubt: Bool, is_being_sent: Bool }

// Whether to go by the 422s that stand, or suppose that the warehouses yet to answer will decline.
type Outlook =
  | present
  | ahead
  | ahead_impatiently  // not counting on a warehouse that's getting nowhere

// An item that a warehouse has accepted none of.
data Lack {
  since: Duration,
  other_orders: Int = 0,    // those that it has had since, for items that it didn't lack
  untried_orders: Int = 0,  // the ones among them that it hadn't declined before
}

type Warehouse {
  open: Open? = none,
  rests_until: Duration = 0s,
  short_until: Map<Text, Duration> = Map(),  // for each item that it last ran short of
  lacks: Map<Text, Lack> = Map(),            // for each item whose last answer was to accept none
  declines: Map<Text, Declines> = Map(),     // for each item
  charts: Map<Subject, Chart> = Map(),       // of its declines, for each backlog of those items
  // Whether it has repeated a 422 for a place and item, and been too busy for any order since.
  has_declined_again: Bool = false,
  rejected: Map<Text, Set<Text>> = Map(),  // for each item, the places that got a 400 or a 413
  rejected_until: Duration = 0s,
  keeping_since: Map<Text, Duration> = Map(),  // for each item that it's keeping back
  has_given_up: Bool = false,  // whether its last order only went because it had waited too long
  is_getting_nowhere: Bool = false,  // whether its last answer repeated a 422, or accepted nothing
}

fn Warehouse.is_short(self, item: Str, now: Now) -> Bool {
  @short_until.get(item) is some(until) and now.uptime < until
}

// When the warehouse accepted none of an item, if that still goes behind the other items. Going by
// the clock alone, a slow warehouse could always be due to be asked for something that it lacks.
// Declined needs don't count for a turn that they can't have, or such items could take all of
// those.
fn Warehouse.last_since(self, item: Str, is_untried_only: Bool) -> Duration? {
  lack = try @lacks.get(item)
  count = if is_untried_only { lack.untried_orders } else { lack.other_orders }
  if count < @lacks.size { lack.since } else { none }
}

// The places for which a 400 or a 413 stands.
fn Warehouse.rejections(self, item: Str, now: Now) -> read Set<Text> {
  if now.uptime < @rejected_until { @rejected.get(item) else no_places } else { no_places }
}

fn Warehouse.has_declined(self, order: Order) -> Bool {
  claim result == (@declined_until(order.subject.item, order.destination()) is not none)

  @declines.get(order.subject.item) is some(places) and places.has(order.destination())
}

fn Warehouse.decline(edit self, order: Order, now: Now) {
  @has_declined_again = @has_declined(order)
  @declines.get_or_insert(order.subject.item, Map())[order.destination()] =
    now.uptime + refusal_time
}

fn Warehouse.reject(edit self, order: Order, now: Now) {
  if now.uptime >= @rejected_until { @rejected.clear() }
  @rejected.get_or_insert(order.subject.item, Set()).add(order.destination())
  @rejected_until = now.uptime + refusal_time
}

// Nobody waits for a warehouse that's paused, down or in doubt.
fn Warehouse.is_waited_for(self, outlook: Outlook, now: Now) -> Bool {
  (outlook is :ahead or (outlook is :ahead_impatiently and not @is_getting_nowhere))
    and now.uptime >= @rests_until
    and not (@open is some(open) and open.is_in_doubt)
}

fn Warehouse.outlook(self, item: Str, now: Now) -> Outlook {
  claim result
    == if @keeping_since.get(item) is some(since) and now.uptime >= since + 10m {
      Outlook.ahead_impatiently
    } else {
      Outlook.ahead
    }

  since = @keeping_since.get(item) else return :ahead
  if now.uptime < since + patience { :ahead } else { :ahead_impatiently }
}

// An item's wait starts when it's first kept back, and ends if there's no order for it to delay.
fn Warehouse.time_waits(edit self, offers: [Offer], now: Now) {
  @keeping_since.retain((item, _) => offers.any(offer => offer.subject.item == item))
  for offer in offers {
    if offer.delay is :kept_back and not @keeping_since.has(offer.subject.item) {
      @keeping_since[offer.subject.item] = now.uptime
    }
  }
}

fn Warehouse.note_progress(edit self, order: Order, outcome: Outcome) {
  @is_getting_nowhere = outcome is :accepted(0) or (outcome is :declined and @has_declined(order))

  // If an order that it gave up for ended the wait, the next would have to wait all over again.
  if outcome is :accepted(_) | :declined and not @is_getting_nowhere and not @has_given_up {
    @keeping_since.swap_remove(order.subject.item)
  }
}

fn Warehouse.note_lack(edit self, item: Str, outcome: Outcome, now: Now) {
  if outcome is :accepted(0) {
    @lacks[item] = Lack { since: now.uptime }
  } else if outcome is :accepted(_) | :declined {
    @lacks.swap_remove(item)
  }
}

// Whether an order was refused, and could be offered again as soon as the pause is over.
fn comes_straight_back(outcome: Outcome, retry: Duration) -> Bool {
  outcome is :not_taken(_) or (outcome is :rejected(pause) and max(pause, retry) >= refusal_time)
}

// Uses up the turn of an item, if it's one that the warehouse lacks.
fn Warehouse.put_last_again(edit self, item: Str, now: Now) {
  edit lack = @lacks.get(item) else return

  // The turn after a repeated 422 passes over the item's declined needs, so they keep theirs.
  other_orders = if @has_declined_again { lack.other_orders } else { 0 }
  lack = Lack { since: now.uptime, other_orders }
}

fn Warehouse.count_order(edit self, order: Order) {
  if @lacks.has(order.subject.item) { return }
  is_untried = not @has_declined(order)
  for _, edit lack in @lacks {
    lack.other_orders += 1
    if is_untried { lack.untried_orders += 1 }
  }
}
