// What the dispatcher remembers of one warehouse, and what it learns from each call.
part of dispatch

// How long a 422 stands. A warehouse's 400s and 413s all stand for this long after its last one.
const refusal_time = 10m

// How long an item is kept back for a warehouse that's getting nowhere. One that can get through
// its declined needs before their 422s lapse again has done so by then.
const patience = refusal_time

// An order that has no answer yet. It's in doubt once a call's outcome has been unknown.
data Open { order: Order, is_in_doubt: Bool, is_being_sent: Bool }

// A warehouse is getting nowhere after either of the first two.
type Reply =
  | repeated_422  // for a place and item that it had declined before
  | accepted_none
  | other

type Warehouse {
  open: Open? = none,
  rests_until: Duration = 0s,
  last_reply: Reply = :other,  // of those that didn't say that it's busy
  refusals: Refusals = Refusals {},
  shortages: Shortages = Shortages {},
  keeping: Keeping = Keeping {},
  charts: Map<Subject, Chart> = Map(),  // of its 422s, for each backlog of those items
}

// A call that has ended. It has all that the parts of a warehouse's memory need to know of how the
// others stood before it, so they can learn from it in any order.
data Call {
  order: read Order,
  outcome: Outcome,
  is_repeat: Bool,   // of an order in doubt
  is_untried: Bool,  // whether the warehouse had never declined its place and item
  follows_repeated_422: Bool,
}

fn Call.reply(self) -> Reply {
  match @outcome {
    :declined if not @is_untried => :repeated_422
    :accepted(0) => :accepted_none
    else => :other
  }
}

fn Warehouse.learn(edit self, open: Open, outcome: Outcome, retry: Duration, now: Now) {
  match outcome {
    :busy(pause) | :not_taken(pause) | :rejected(pause) =>
      @rests_until = max(now.uptime + retry, now.uptime + pause)
    :unknown => @rests_until = now.uptime + retry
    :accepted(_) | :declined => {}
  }

  // A warehouse that's too busy to look at an order has said nothing about it.
  if outcome is :busy(_) { return }

  call = Call {
    order: open.order,
    outcome,
    is_repeat: open.is_in_doubt,
    is_untried: not @has_declined(open.order),
    follows_repeated_422: @last_reply is :repeated_422,
  }

  @last_reply = call.reply()
  @refusals.learn(call, now)
  @shortages.learn(call, retry, now)
  @keeping.learn(call)
}

// ## The places that it has turned down

type Refusals {
  declines: Map<Text, Declines> = Map(),   // for each item
  rejected: Map<Text, Set<Text>> = Map(),  // for each item, the places that got a 400 or a 413
  rejected_until: Duration = 0s,
}

fn Refusals.learn(edit self, call: Call, now: Now) {
  order = call.order
  if call.outcome is :declined {
    @declines.get_or_insert(order.subject.item, Map())[order.destination()] =
      now.uptime + refusal_time
  } else if call.outcome is :rejected(_) and not call.is_repeat {
    if now.uptime >= @rejected_until { @rejected.clear() }
    @rejected.get_or_insert(order.subject.item, Set()).add(order.destination())
    @rejected_until = now.uptime + refusal_time
  }
}

fn Refusals.declines_of(self, item: Str) -> read Declines { @declines.get(item) else no_declines }

// The places for which a 400 or a 413 stands.
fn Refusals.rejections_of(self, item: Str, now: Now) -> read Set<Text> {
  if now.uptime < @rejected_until { @rejected.get(item) else no_places } else { no_places }
}

fn Warehouse.has_declined(self, order: Order) -> Bool {
  claim result == (@declined_until(order.subject.item, order.destination()) is not none)

  @refusals.declines.get(order.subject.item) is some(places) and places.has(order.destination())
}

// ## The items that it has run out of

// An item that a warehouse has accepted none of. It goes last until enough other orders have gone.
data Lack {
  since: Duration,
  other_orders: Int = 0,    // those that it has had since, for items that it didn't lack
  untried_orders: Int = 0,  // the ones among them that it hadn't declined before
}

type Shortages {
  short_until: Map<Text, Duration> = Map(),  // for each item that it last ran short of
  lacks: Map<Text, Lack> = Map(),            // for each item whose last answer was to accept none
}

fn Shortages.learn(edit self, call: Call, retry: Duration, now: Now) {
  item = call.order.subject.item
  if call.outcome is :accepted(quantity) and quantity < call.order.quantity {
    @short_until[item] = now.uptime + retry
  }

  // This goes by what it lacked before the call, so the order's own item comes afterwards.
  if not (call.is_repeat or @lacks.has(item)) {
    for _, edit lack in @lacks {
      lack.other_orders += 1
      if call.is_untried { lack.untried_orders += 1 }
    }
  }

  if lack_after(@lacks.get(item), call, retry, now) is some(lack) {
    @lacks[item] = lack
  } else {
    @lacks.swap_remove(item)
  }
}

// What a call makes of the warehouse's lack of the item that was ordered.
fn lack_after(before: Lack?, call: Call, retry: Duration, now: Now) -> Lack? {
  if call.outcome is :accepted(0) { return Lack { since: now.uptime } }
  if call.outcome is :accepted(_) | :declined { return none }
  lack = try before
  if not comes_straight_back(call.outcome, retry) { return lack }

  // The item has used up its turn. But the turn after a repeated 422 passes over the item's
  // declined needs, so they keep theirs.
  other_orders = if call.follows_repeated_422 { lack.other_orders } else { 0 }
  Lack { since: now.uptime, other_orders }
}

// Whether an order was refused, and could be offered again as soon as the pause is over.
fn comes_straight_back(outcome: Outcome, retry: Duration) -> Bool {
  outcome is :not_taken(_) or (outcome is :rejected(pause) and max(pause, retry) >= refusal_time)
}

fn Shortages.is_short(self, item: Str, now: Now) -> Bool {
  @short_until.get(item) is some(until) and now.uptime < until
}

// When the warehouse accepted none of an item, if that still goes behind the other items. Going by
// the clock alone, a slow warehouse could always be due to be asked for something that it lacks.
// Declined needs don't count for a turn that they can't have, or such items could take all of
// those.
fn Shortages.last_since(self, item: Str, scope: Scope) -> Duration? {
  lack = try @lacks.get(item)
  count = if scope is :untried { lack.untried_orders } else { lack.other_orders }
  if count < @lacks.size { lack.since } else { none }
}

// ## The items that it's keeping back

// Whether to go by the 422s that stand, or suppose that the warehouses yet to answer will decline.
type Outlook =
  | present
  | ahead
  | ahead_impatiently  // not counting on a warehouse that's getting nowhere

type Keeping {
  since: Map<Text, Duration> = Map(),  // for each item
  has_given_up: Bool = false,  // whether its last order only went because it had waited too long
}

fn Keeping.learn(edit self, call: Call) {
  // If an order that it gave up for ended the wait, the next would have to wait all over again.
  if call.outcome is :accepted(_) | :declined and call.reply() is :other and not @has_given_up {
    @since.swap_remove(call.order.subject.item)
  }
}

// An item's wait starts when it's first kept back, and ends if there's no order for it to delay.
// It takes each scope's offers, since joining them would copy them all for every order.
fn Keeping.time_waits(edit self, lists: [[Offer]], now: Now) {
  @since.retain((item, _) => lists.any(offers => offers.any(offer => offer.subject.item == item)))
  for offers in lists {
    for offer in offers {
      if offer.delay is :kept_back and not @since.has(offer.subject.item) {
        @since[offer.subject.item] = now.uptime
      }
    }
  }
}

fn Keeping.outlook(self, item: Str, now: Now) -> Outlook {
  claim result
    == if @since.get(item) is some(since) and now.uptime >= since + 10m {
      Outlook.ahead_impatiently
    } else {
      Outlook.ahead
    }

  since = @since.get(item) else return :ahead
  if now.uptime < since + patience { :ahead } else { :ahead_impatiently }
}

// Nobody waits for a warehouse that's paused, down or in doubt.
fn Warehouse.is_waited_for(self, outlook: Outlook, now: Now) -> Bool {
  (outlook is :ahead or (outlook is :ahead_impatiently and @last_reply is :other))
    and now.uptime >= @rests_until
    and not (@open is some(open) and open.is_in_doubt)
}
