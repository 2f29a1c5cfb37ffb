import random
import ./plan { OrderLimit }
import ./samples { blankets, ledger_after, line, received, reported, sample_plan, start }

// ## The desk, which plays the worker's part

type Desk {
  ledger: Ledger,
  dispatcher: Dispatcher,
  plan: Plan = sample_plan(),
  uptime: Duration = 0s,
}

fn Desk.now(self) -> Now { Now { calendar: start + @uptime, uptime: @uptime } }

fn Desk.merge(edit self, reports: [Event]) {
  for event in reports { @ledger.apply(event) }
  @ledger.apply(:merged)
  @dispatcher.make_charts(@ledger)
}

fn Desk.limit_north(edit self, limit: OrderLimit) {
  @plan = sample_plan(Map.of_pairs([("north", limit)]))
}

// The order that a warehouse has yet to answer.
fn Desk.open_order(self, name: Str) -> Order? { @dispatcher.warehouses[name].open?.order }

fn Desk.accepted(self, item: Str, place: Str) -> Int {
  @ledger.cover(Subject { item, period: "w1" }, place).accepted
}

// Returns what the warehouse is sent now, or "" for nothing.
fn Desk.call(edit self, name: Str) -> Text {
  if @dispatcher.start_repeat(name, @now()) is some(order) { return "{order.id} again" }
  order = @dispatcher.start_order(name, @ledger, @plan, @now()) else return ""
  @ledger.apply(:ordered(order))
  "{order.quantity} {order.subject.item} to {order.destination()}"
}

fn Desk.reply(edit self, name: Str, outcome: Outcome) {
  if @dispatcher.finish_call(name, outcome, @ledger, @now()) is some(event) { @ledger.apply(event) }
}

// Waits until north gets an order, or for longer than any pause or refusal lasts.
fn Desk.await_order(edit self) -> Order? {
  for _ in 0..30 {
    if @call("north") != "" { break }
    @uptime += 30s
  }

  @open_order("north")
}

// North gets an order for each of these places in turn.
fn Desk.expect_calls(edit self, calls: [(Str, Outcome)]) {
  for (place, outcome) in calls {
    expect @await_order()?.place == place
    @reply("north", outcome)
  }
}

// Returns the orders that a warehouse gets at once, if it accepts all of each.
fn Desk.fill_orders(edit self, name: Str) -> List<Text> {
  var orders = List<Text>()
  loop {
    text = @call(name)
    order = @open_order(name) else return orders
    orders.push(text)
    @reply(name, :accepted(order.quantity))
  }
}

// North's next orders. It takes 30 s over each, and accepts just the blankets.
fn Desk.next_items(edit self, count: Int) -> Text {
  var items = List<Text>()
  for _ in 0..count {
    _ = @call("north")
    order = @open_order("north") else panic("it has an order")
    items.push(order.subject.item)
    @uptime += 30s
    @reply("north", :accepted(if order.subject.item == "blanket" { order.quantity } else { 0 }))
  }

  items.join(" ")
}

// ## Where the tests start from

fn desk_with(lines: [Text]) -> Desk {
  ledger = ledger_after(lines.map(text => received(text)) + [Event.merged])
  Desk { ledger, dispatcher: Dispatcher.new(["north", "south"], 30s, "run") }
}

// North is the only warehouse, and has a limit of 10. The period outlasts any test.
fn lone_north() -> Desk {
  ends: Map<Text, Moment> = Map.of_pairs([("w1", start + 1000h)])
  Desk {
    ledger: Ledger.new(),
    dispatcher: Dispatcher.new(["north"], 30s, "run"),
    plan: Plan.new([], [], Map(), ends, Map.of_pairs([("north", 10)])),
  }
}

fn blankets_and_water() -> Desk {
  desk_with([
    line("red", "delta/ashford", `"items":{"water":90}`),
    line("blue", "delta/brook", blankets(50), "urgent"),
  ])
}

fn critical_and_routine() -> Desk {
  desk_with([
    line("red", "delta/ashford", blankets(20)),
    line("blue", "delta/brook", blankets(50), "critical"),
  ])
}

fn village_and_district() -> Desk {
  desk_with([
    line("red", "delta/ashford", blankets(50), "critical"),
    line("blue", "delta", blankets(50)),
  ])
}

// Ashford is critical, and north has just declined it.
fn after_north_declines(others: [Event]) -> Desk {
  var desk = village_and_district()
  desk.merge(others)
  expect desk.call("north") == "50 blanket to delta/ashford"
  desk.reply("north", :declined)
  desk
}

fn urgent_ashford() -> List<Event> {
  [reported("delta/ashford", 50, :urgent), reported("delta", 120, :routine)]
}

// ## The next order

test "warehouses work side by side, each on one order, and the most urgent goes first" {
  var desk = blankets_and_water()
  expect desk.call("north") == "50 blanket to delta/brook" and desk.call("north") == ""
  expect desk.call("south") == "90 water to delta/ashford"
}

test "among different items of equal urgency, the oldest goes first" {
  (first, second) = each(("water", "blanket"), ("blanket", "water"))
  var desk = desk_with([
    line("red", "delta/brook", "\"items\":\{\"{first}\":5\}"),
    line("blue", "delta/ashford", "\"items\":\{\"{second}\":5\}"),
  ])
  expect desk.call("north") == "5 {first} to delta/brook"
}

test "a need that's raised before it's met keeps its turn against other items" {
  var desk = desk_with([
    line("red", "delta/brook", blankets(10)),
    line("blue", "delta/ashford", `"items":{"water":90}`),
    line("green", "delta/brook", blankets(30)),
  ])
  expect desk.call("north") == "30 blanket to delta/brook"
}

test "a warehouse that's short of an item is offered others, and that one again later" {
  var desk = blankets_and_water()
  _ = desk.call("north")
  desk.reply("north", :accepted(20))
  expect desk.call("north") == "90 water to delta/ashford"
  desk.reply("north", :accepted(90))
  expect desk.call("north") == ""
  desk.uptime = 30s
  expect desk.call("north") == "30 blanket to delta/brook"
}

test "a warehouse that's busy or answers 404 is left alone, and its order goes to another" {
  var desk = blankets_and_water()
  _ = desk.call("north")
  desk.reply("north", each(:busy(0s), :not_taken(0s)))
  expect desk.call("north") == "" and desk.call("south") == "50 blanket to delta/brook"
}

test "a warehouse gets the pause that it asks for" {
  var desk = blankets_and_water()
  _ = desk.call("north")
  desk.reply("north", each(:busy(2m), :not_taken(2m)))
  desk.uptime = 119s
  expect desk.call("north") == ""
  desk.uptime = 2m
  expect desk.call("north") == "50 blanket to delta/brook"
}

test "a place that a warehouse declines doesn't delay the others" {
  var desk = critical_and_routine()
  _ = desk.call("north")
  desk.reply("north", :declined)
  expect desk.call("north") == "20 blanket to delta/ashford"
  desk.reply("north", :accepted(20))
  desk.uptime = 9m
  expect desk.call("north") == ""
  desk.uptime = 10m
  expect desk.call("north") == "50 blanket to delta/brook"
}

test "a decline that lapsed while an order was in doubt doesn't come back with the next one" {
  var desk = critical_and_routine()
  _ = desk.call("north")
  desk.reply("north", :declined)
  expect desk.call("north") == "20 blanket to delta/ashford"
  desk.reply("north", :unknown)

  desk.uptime = 10m
  expect desk.call("north") == "run-2 again"
  desk.reply("north", :declined)
  expect desk.call("north") == "50 blanket to delta/brook"
}

test "a 422 doesn't extend the wait after a 400, nor a 400 the wait after a 422" {
  (first, second) = each((Outcome.rejected(0s), Outcome.declined), (:declined, :rejected(0s)))
  var desk = critical_and_routine()
  _ = desk.call("north")
  desk.reply("north", first)
  desk.uptime = 9m
  expect desk.call("north") == "20 blanket to delta/ashford"
  desk.reply("north", second)
  desk.uptime = 599s
  expect desk.call("north") == ""
  desk.uptime = 10m
  expect desk.call("north") == "50 blanket to delta/brook"
}

test "a routine order can't take the stock that a critical one may come back for" {
  var desk = critical_and_routine()
  expect desk.call("north") == "50 blanket to delta/brook" and desk.call("south") == ""
  desk.reply("north", :accepted(0))
  expect desk.call("south") == "50 blanket to delta/brook"
}

test "an order in doubt is repeated until it's answered, and never goes to another warehouse" {
  var desk = critical_and_routine()
  _ = desk.call("north")
  desk.reply("north", :unknown)
  expect desk.call("north") == "" and desk.call("south") == "20 blanket to delta/ashford"
  desk.reply("south", :accepted(20))

  desk.uptime = 30s
  expect desk.call("north") == "run-1 again" and desk.call("north") == ""
  desk.reply("north", each(:busy(0s), :not_taken(0s)))
  expect desk.call("south") == ""

  desk.uptime = 60s
  expect desk.call("north") == "run-1 again"
  desk.reply("north", :accepted(45))
  expect desk.call("south") == "5 blanket to delta/brook"
}

test "an order that's taken over from an earlier run is in doubt" {
  var desk = critical_and_routine()
  _ = desk.call("north")
  desk.dispatcher = Dispatcher.new(["north", "south"], 30s, "later")
  desk.dispatcher.resume(desk.ledger.unanswered["run-1"])
  expect desk.call("north") == "run-1 again"
  desk.reply("north", each(:busy(0s), :not_taken(0s)))
  expect desk.ledger.unanswered.has("run-1")
  expect desk.call("south") == "20 blanket to delta/ashford"
}

test "nothing is ordered for a period that has ended" {
  var desk = blankets_and_water()
  desk.uptime = 1h
  expect desk.call("north") == ""
}

// Each answer takes a minute, so there's always a critical village whose 422 has lapsed.
// By minute 45, both warehouses have declined them all.
test "more declined villages than can be asked about in 10 minutes don't delay a routine need" {
  var desk = desk_with([])
  desk.merge(List.filled_by(20, at => reported("hills/{at + 1}", 50, :critical)))

  names = ["north", "south"]
  supplier = each(names)
  for minute in 0..50 {
    desk.uptime = 1m * minute
    if minute == 45 { desk.merge([reported("delta", 20, :routine)]) }

    for name in names {
      if desk.open_order(name) is some(order) {
        is_served = name == supplier and order.place == "delta"
        desk.reply(name, if is_served { :accepted(20) } else { :declined })
      }

      for free in names { _ = desk.call(free) }
    }
  }

  expect desk.accepted("blanket", "delta") == 20
}

test "declined needs keep the queue's order, even if the last are then never offered again" {
  var desk = desk_with([])
  desk.merge(List.filled_by(12, at => reported("hills/{at + 1}", 50, :critical)))

  var offered = List<Text>()
  for _ in 0..24 {
    offered.push(desk.call("north").trim_prefix("50 blanket to hills/"))
    desk.uptime += 1m
    desk.reply("north", :declined)
  }

  // The twelfth only gets the turn after a repeated 422, while it's still untried.
  expect offered.join(" ") == "1 2 3 4 5 6 7 8 9 10 11 1 12 2 3 4 5 6 7 8 9 10 1 11"
}

// ## Cut-off villages, and keeping an item back

test "a village isn't cut off by a warehouse that answers 400 or 404, is busy or is in doubt" {
  var desk = village_and_district()
  _ = desk.call("north")
  desk.reply("north", :declined)
  expect desk.call("north") == "" and desk.call("south") == "50 blanket to delta/ashford"
  desk.reply("south", each(:rejected(0s), :busy(0s), :not_taken(0s), :unknown))
  expect desk.call("north") == ""
}

test "a warehouse that's short only cuts a village off until it can be asked again" {
  var desk = village_and_district()
  for (name, outcome) in [("north", Outcome.declined), ("south", Outcome.accepted(0))] {
    expect desk.call(name) == "50 blanket to delta/ashford"
    desk.reply(name, outcome)
  }

  (uptime, expected) = each((29s, "50 blanket to delta"), (30s, ""))
  desk.uptime = uptime
  expect desk.call("north") == expected
}

test "a refusal of an order that goes by way of a district is about the district" {
  var desk = village_and_district()
  for name in ["north", "south"] {
    _ = desk.call(name)
    desk.reply(name, :declined)
  }

  desk.uptime = 5m
  expect desk.call("north") == "50 blanket to delta"
  desk.reply("north", each(:declined, :rejected(0s)))
  desk.uptime = 6m
  expect desk.call("north") == "" and desk.call("south") == "50 blanket to delta"
  desk.reply("south", :declined)
  desk.uptime = 10m
  expect desk.call("north") == "50 blanket to delta/ashford"
}

test "a warehouse that keeps blankets back gets other items, and blankets that are as urgent" {
  var desk = after_north_declines([
    reported("hill", 5, :urgent),
    reported("moor", 7, :critical),
    received(line("green", "delta/brook", `"items":{"water":90}`)),
  ])
  for (expected, quantity) in [("7 blanket to moor", 7), ("90 water to delta/brook", 90)] {
    expect desk.call("north") == expected
    desk.reply("north", :accepted(quantity))
  }

  expect desk.call("north") == ""
}

test "a critical district's remainder only waits if it could use up the village's part" {
  var desk = after_north_declines([reported("delta", 120, :critical)])
  (routine, expected) = each((100, "70 blanket to delta"), (200, ""))
  desk.merge([reported("delta", routine, :routine)])
  expect desk.call("north") == expected
}

test "blankets are kept back from a less urgent need in another period" {
  var desk = after_north_declines([received(line("green", "delta", blankets(5), "urgent", "w2"))])
  expect desk.call("north") == ""
  desk.uptime = 1h
  expect desk.call("north") == "5 blanket to delta"
}

test "after a repeated 422, blankets are kept back unless the district has been declined too" {
  var desk = after_north_declines([reported("hill", 5, :routine)])
  expect desk.call("south") == "50 blanket to delta/ashford"
  desk.reply("south", :declined)
  expect desk.call("north") == "50 blanket to delta"
  (outcome, expected) = each((Outcome.accepted(0), ""), (:declined, "5 blanket to hill"))
  desk.reply("north", outcome)

  desk.uptime = 10m
  expect desk.call("north") == "50 blanket to delta/ashford"
  desk.reply("north", :declined)
  if each(false, true) { expect desk.call("south") == "50 blanket to delta/ashford" }
  expect desk.call("north") == expected
}

test "two warehouses that keep blankets for different villages are each asked about the other's" {
  var desk = desk_with([
    line("red", "delta/ashford", blankets(50), "critical"),
    line("green", "delta/brook", blankets(30), "critical"),
    line("blue", "delta", blankets(120)),
  ])
  names = ["north", "south"]
  for villages in [["ashford", "brook"], ["brook", "ashford"]] {
    for at, name in names { expect desk.call(name).ends_with(villages[at]) }
    for name in names { desk.reply(name, :declined) }
  }

  expect desk.call("north") == "50 blanket to delta" and desk.call("south") == "30 blanket to delta"
}

// ## Order limits

test "an order is cut to exactly its own warehouse's limit, and only if it's larger" {
  (name, limit, expected) =
    each(("north", 1, 1), ("north", 49, 49), ("north", 50, 50), ("north", 51, 50), ("south", 1, 50))
  var desk = critical_and_routine()
  desk.limit_north(limit)
  expect desk.call(name) == "{expected} blanket to delta/brook"
}

test "the rest of a split need keeps its turn against other places and items" {
  var desk = desk_with([
    line("red", "delta/brook", blankets(50)),
    line("blue", "delta/ashford", `"items":{"water":40}`),
    line("green", "delta/ashford", blankets(5)),
  ])
  desk.limit_north(30)
  expect desk.fill_orders("north") == [
    "30 blanket to delta/brook",
    "20 blanket to delta/brook",
    "30 water to delta/ashford",
    "10 water to delta/ashford",
    "5 blanket to delta/ashford",
  ]
}

test "a more urgent need goes ahead of the rest of a split one" {
  var desk = desk_with([])
  desk.limit_north(15)
  desk.merge([reported("hill", 20, :urgent)])
  expect desk.call("north") == "15 blanket to hill"
  desk.merge([reported("moor", 7, :critical)])
  desk.reply("north", :accepted(15))
  expect desk.fill_orders("north") == ["7 blanket to moor", "5 blanket to hill"]
}

test "another warehouse takes the rest of a split need, even while the first part is in doubt" {
  var desk = critical_and_routine()
  desk.limit_north(30)
  expect desk.call("north") == "30 blanket to delta/brook"
  desk.reply("north", :unknown)
  expect desk.fill_orders("south") == ["20 blanket to delta/brook", "20 blanket to delta/ashford"]
}

test "blankets are kept back between the parts that another warehouse takes to the village" {
  var desk = village_and_district()
  desk.merge([reported("hill", 5, :routine)])
  desk.limit_north(20)
  expect desk.call("south") == "50 blanket to delta/ashford"
  desk.reply("south", :declined)
  for _ in 0..2 {
    expect desk.call("south") == "" and desk.call("north") == "20 blanket to delta/ashford"
    desk.reply("north", :accepted(20))
  }

  expect desk.call("south") == "" and desk.call("north") == "10 blanket to delta/ashford"
  desk.reply("north", :accepted(0))
  expect desk.fill_orders("south") == ["10 blanket to delta", "5 blanket to hill"]
}

test "the rest of a cut-off village's need stays ahead when its 422 lapses and is repeated" {
  var desk = after_north_declines([reported("hill", 5, :routine)])
  desk.limit_north(30)
  _ = desk.call("south")
  desk.reply("south", :declined)
  expect desk.call("north") == "30 blanket to delta"
  desk.uptime = 10m
  desk.reply("north", :accepted(30))
  for name in ["north", "south"] {
    expect desk.call(name) == "20 blanket to delta/ashford"
    desk.reply(name, :declined)
    if name == "north" { expect desk.call(name) == "" }
  }

  expect desk.fill_orders("north") == ["20 blanket to delta", "5 blanket to hill"]
}

// This is the first exception to NOTES.md's rule 5.
test "the turn after a repeated 422 comes between the parts for a place that was once declined" {
  var desk = desk_with([])
  desk.limit_north(30)
  desk.merge([reported("moor", 50, :urgent)])
  expect desk.call("north") == "30 blanket to moor"
  desk.reply("north", :declined)
  desk.uptime = 1m
  desk.merge([reported("crag", 7, :critical)])
  expect desk.call("north") == "7 blanket to crag"
  desk.reply("north", :declined)

  desk.uptime = 10m
  desk.merge([reported("fen", 40, :routine)])
  expect desk.call("north") == "30 blanket to moor"
  desk.uptime = 11m
  desk.reply("north", :accepted(30))
  expect desk.call("north") == "7 blanket to crag"
  desk.reply("north", :declined)
  expect desk.fill_orders("north")
    == ["30 blanket to fen", "20 blanket to moor", "10 blanket to fen"]
}

// ## Waiting for a warehouse that's far behind

// Only south has tents. Only north carries blankets, and it can't reach ashford or the hills,
// or handle an order for tor.
fn answer_of(order: Order, has_blankets: Bool) -> Outcome {
  (item, place) = (order.subject.item, order.destination())
  is_south = order.warehouse == "south"
  if item != "blanket" {
    return :accepted(if is_south and item == "tent" { order.quantity } else { 0 })
  }

  if not is_south and place == "tor" { return :rejected(0s) }
  if is_south or place == "delta/ashford" or place.starts_with("hills/") { return :declined }
  :accepted(if has_blankets { order.quantity } else { 0 })
}

// Each warehouse takes this many seconds to answer. Returns the blankets that were shipped.
fn Desk.run_until(
  edit self,
  end: Duration,
  seconds: [(Str, Int)],
  has_blankets: Bool,
) -> List<Text> {
  var shipped = List<Text>()
  while @uptime < end {
    for (name, length) in seconds {
      if @uptime.seconds() % length == 0 and @open_order(name) is some(order) {
        Order { subject, quantity, urgency, .. } = order
        outcome = answer_of(order, has_blankets)
        if subject.item == "blanket" and outcome == :accepted(quantity) {
          shipped.push("{quantity} {urgency.name}")
        }

        @reply(name, outcome)
      }

      for (free, _) in seconds { _ = @call(free) }
    }

    @uptime += 2s
  }

  shipped
}

test "blankets aren't kept for ever for a village that's behind too many declined needs" {
  seconds = [("north", each(2, 30)), ("south", 30)]
  var desk = desk_with([])
  desk.merge(urgent_ashford())
  _ = desk.run_until(3m, seconds, has_blankets: false)
  desk.merge(List.filled_by(25, at => reported("hills/{at}", 5, :critical)))
  _ = desk.run_until(30m, seconds, has_blankets: false)
  expect desk.run_until(43m, seconds, has_blankets: true) == ["70 routine"]
}

test "blankets aren't kept waiting for a warehouse that lacks many other items" {
  seconds = [("north", 2), ("south", 20)]
  var desk = desk_with([])
  desk.merge(
    ["rice", "salt", "soap", "fuel", "rope", "milk"].map(
      item => reported("moor", 5, :critical, item)
    )
  )
  desk.merge(urgent_ashford() + List.filled_by(9, at => reported("fen/{at}", 1, :routine)))
  expect desk.run_until(3m, seconds, has_blankets: true)
    == ["50 urgent", "70 routine"] + List<Text>.filled(9, "1 routine")
}

test "blankets aren't kept for ever for a warehouse that's still finding out which items it lacks" {
  seconds = [("north", 2), ("south", 20)]
  var desk = desk_with([])
  desk.merge(List.filled_by(45, at => reported("moor", 5, :critical, "{at}")))
  desk.merge(urgent_ashford() + List.filled_by(9, at => reported("fen/{at}", 1, :routine)))
  expect desk.run_until(10m, seconds, has_blankets: true).is_empty()
  expect desk.run_until(14m, seconds, has_blankets: true)
    == ["70 routine"] + List<Text>.filled(9, "1 routine")
}

type Pace = Int where 1 <= it <= 20
type Few = Int where 0 <= it <= 30

// How fast south answers, and what it has to get through before it comes to the village.
data Pile { pace: Pace, declined: Few, lacking: Few, is_one_rejected: Bool }

test "whatever the other warehouse is going round, the routine needs are met within the hour" (
  pile: Pile,
) {
  seconds = [("north", 2), ("south", 2 * pile.pace)]
  var desk = desk_with([])
  desk.merge([reported("delta/ashford", 50, :urgent)])
  _ = desk.run_until(2m, seconds, has_blankets: true)
  desk.merge(List.filled_by(pile.declined, at => reported("hills/{at}", 5, :critical)))
  desk.merge(List.filled_by(pile.lacking / 4, at => reported("moor", 5, :critical, "{at}")))
  if pile.is_one_rejected { desk.merge([reported("tor", 5, :critical)]) }
  _ = desk.run_until(25m, seconds, has_blankets: true)

  desk.merge([reported("delta", 120, :routine), reported("fen", 1, :routine)])
  shipped = desk.run_until(1h, seconds, has_blankets: true)

  // Either may ship first, since south may have the other out.
  expect shipped.filter(it => it != "50 urgent").sorted() == ["1 routine", "70 routine"]
}

test "blankets are kept for as long as the other warehouse is getting through more urgent work" {
  var desk = desk_with([])
  desk.merge(List.filled_by(50, at => reported("moor/{at}", 5, :critical, "tent")))
  desk.merge(urgent_ashford())
  expect desk.run_until(30m, [("north", 2), ("south", 30)], has_blankets: true)
    == ["50 urgent", "70 routine"]
}

// ## Items that a warehouse lacks

test "items that a warehouse lacks go last for one order each, or else the longest waiting first" {
  var desk = desk_with([])
  desk.merge([reported("moor", 5, :urgent, "salt"), reported("moor", 5, :critical, "rice")])
  desk.merge([reported("moor", 5, :critical, "soap")])
  expect desk.next_items(9) == "rice soap salt rice soap salt rice soap salt"
  desk.merge(List.filled_by(4, at => reported("fen/{at}", 1, :routine)))
  expect desk.next_items(8) == "blanket blanket blanket rice soap salt blanket rice"
}

test "a lacked item is asked for again, even if the order that went ahead of it gets a 404" {
  var desk = desk_with([])
  desk.merge([reported("moor", 5, :critical, "rice"), reported("fen", 1, :routine)])
  expect desk.next_items(1) == "rice" and desk.call("north") == "1 blanket to fen"
  desk.reply("north", :not_taken(0s))
  desk.uptime += 30s
  expect desk.call("north") == "5 rice to moor"
}

type Stock = plenty | never_any | after_first_order
type Seconds = Int where 1 <= it <= 90
type Tries = Int where 1 <= it <= 4
type Shelves = List<(Urgency, Stock)> where it.size <= 16

// A lone warehouse, and a need for each of its items.
data Shortage {
  shelves: Shelves,
  pace: Seconds,
  tries: Tries,            // It only takes one in so many orders for each need.
  declined: Few,           // critical villages that it can't reach
  has_endless_need: Bool,  // a routine one, for an item that it has plenty of
}

// Returns how many orders for each item got an answer, within a number that's in proportion to the
// needs, and 30 more to outlast --retry.
fn Desk.run_through(edit self, shortage: Shortage, excuse: Outcome) -> Map<Text, Int> {
  var calls = Map<(Text, Text), Int>(), answers = Map<Text, Int>()
  for _ in 0..30 + 8 * shortage.tries.pow(2) * (shortage.shelves.size + shortage.declined + 1) {
    if @call("north") == "" { @uptime += 10m }
    _ = @call("north")
    order = @open_order("north") else break
    item = order.subject.item
    @uptime += 1s * shortage.pace
    calls.increment((item, order.place))
    if calls[(item, order.place)] % shortage.tries != 0 {
      @reply("north", excuse)
      @uptime += 30s
      continue
    }

    answers.increment(item)
    stock = if item.to_int() is some(at) { shortage.shelves[at].1 } else { :plenty }
    has_none = stock is :never_any or (stock is :after_first_order and answers[item] == 1)
    @reply(
      "north",
      if item == "tent" {
        :declined
      } else {
        :accepted(if has_none { 0 } else { 10 })
      },
    )
  }

  answers
}

fn expect_every_item_ordered(shortage: Shortage, excuse: Outcome) {
  var desk = lone_north()
  desk.merge(List.filled_by(shortage.declined, at => reported("hills/{at}", 5, :critical, "tent")))
  for at, (urgency, _) in shortage.shelves { desk.merge([reported("moor", 10, urgency, "{at}")]) }
  if shortage.has_endless_need { desk.merge([reported("fen", 1_000_000, :routine)]) }

  answers = desk.run_through(shortage, excuse)
  expect answers.has("blanket") == shortage.has_endless_need
  for at, (_, stock) in shortage.shelves {
    if stock is :never_any {
      expect (answers.get("{at}") else 0) >= 2
    } else {
      expect desk.accepted("{at}", "moor") == 10
    }
  }
}

test "whatever a warehouse lacks, it ships what it has or gets, and is asked again for the rest" (
  shortage: Shortage,
  is_busy: Bool,
) {
  expect_every_item_ordered(shortage, if is_busy { :busy(0s) } else { :not_taken(0s) })
}

test "occasional 404s for the items that a warehouse lacks don't keep it from a less urgent one" {
  shelves: Shelves = [
    (:urgent, :never_any),
    (:urgent, :after_first_order),
    (:urgent, :plenty),
    (:routine, :plenty),
    (:urgent, :plenty),
    (:urgent, :never_any),
    (:urgent, :after_first_order),
    (:routine, :never_any),
    (:critical, :never_any),
  ]
  shortage = Shortage { shelves, pace: 20, tries: 3, declined: 5, has_endless_need: false }
  expect_every_item_ordered(shortage, :not_taken(0s))
}

// ## Orders that a warehouse doesn't take

test "an order in doubt uses up one turn, however often it's repeated" {
  var desk = lone_north()
  desk.merge([reported("moor", 5, :critical, "rice"), reported("moor", 5, :critical, "soap")])
  desk.merge(List.filled_by(4, at => reported("fen/{at}", 1, :routine)))
  expect desk.next_items(2) == "rice soap"
  for outcome in [Outcome.unknown, :busy(0s), :not_taken(0s), :unknown, :accepted(1)] {
    expect desk.await_order()?.place == "fen/0"
    desk.reply("north", outcome)
  }

  // The first order for soap was one of the two that rice waits for.
  expect desk.next_items(3) == "rice blanket soap"
}

type Shelf = Int where 0 <= it < 4

// A village's need for 10 of one item. Villages and items are named by their positions.
data Want { shelf: Shelf, urgency: Urgency, is_flooded: Bool }

type Wants = List<Want> where it.size <= 12

// The longest is enough for every 422 to lapse.
table Pause | length: Duration {
  usual     | 0s
  long      | 4m
  longest   | 11m
}

fn Desk.merge_wants(edit self, wants: [Want]) {
  for at, want in wants { @merge([reported("{at}", 10, want.urgency, "{want.shelf}")]) }
}

fn position(name: Str) -> Int { name.to_int() else panic("it's named by its position") }

test "whichever calls a warehouse is too busy for, it ships all that it has or gets" (
  wants: Wants,
  shelves: [Stock; 4],
  rhythm: [Tries; 3],  // how many calls each answer takes, over and over
  pause: Pause,
) {
  var desk = lone_north(), stock = shelves
  desk.merge_wants(wants)
  for answer in 0..100 {
    for _ in 1..rhythm[answer % 3] {
      if desk.await_order() is not none { desk.reply("north", :busy(pause.length)) }
    }

    order = desk.await_order() else break
    Want { shelf, is_flooded, .. } = wants[position(order.place)]
    accepted = if stock[shelf] is :plenty { 10 } else { 0 }
    desk.reply("north", if is_flooded { :declined } else { :accepted(accepted) })
    if stock[shelf] is :after_first_order { stock[shelf] = :plenty }
  }

  for at, want in wants {
    accepted = desk.accepted("{want.shelf}", "{at}")
    expect accepted == 10 or want.is_flooded or shelves[want.shelf] is :never_any
  }
}

test "a warehouse that's getting nowhere isn't waited for again because it was busy" {
  var desk = desk_with([])
  desk.merge([reported("moor", 5, :critical, "rice")] + urgent_ashford())
  expect desk.call("south") == "5 rice to moor"
  desk.reply("south", :accepted(0))
  expect desk.call("north") == "5 rice to moor"
  desk.reply("north", :accepted(5))
  expect desk.call("north") == "50 blanket to delta/ashford"
  desk.reply("north", :declined)
  expect desk.call("north") == "" and desk.call("south") == "50 blanket to delta/ashford"
  desk.reply("south", :busy(0s))

  desk.uptime = 10m
  expect desk.call("north") == "50 blanket to delta/ashford"
  desk.reply("north", :declined)
  expect desk.call("north") == "70 blanket to delta"
}

// Some needs, which north has declined or accepted none of so far.
fn Desk.draw_setbacks(edit self, edit rng: random.Rng) -> List<Want> {
  wants = List.filled_by(2 + rng.below(8), _ => {
    Want { shelf: rng.below(4), urgency: Urgency.all[rng.below(3)], is_flooded: rng.below(4) == 0 }
  })

  @merge_wants(wants)
  for _ in 0..rng.below(20) {
    expect @await_order() is not none
    @reply("north", if rng.below(4) == 0 { :declined } else { :accepted(0) })
  }

  wants
}

fn expect_more_urgent_needs_offered(refusal: Outcome, pause: Pause, edit rng: random.Rng) {
  var desk = lone_north(), offered = Set<Int>()
  wants = desk.draw_setbacks(edit rng)
  refused = position(desk.await_order()?.place else panic("no need has been met"))
  desk.reply("north", refusal)

  stock = List.filled_by(4, _ => if rng.below(3) == 0 { 0 } else { 10 })
  for _ in 0..80 {
    order = desk.await_order() else panic("one need is never met")
    at = position(order.place)
    offered.add(at)
    usual: Outcome = if wants[at].is_flooded {
      :declined
    } else {
      :accepted(stock[wants[at].shelf])
    }

    desk.reply("north", if at == refused { refusal } else { usual })
  }

  declined =
    desk.dispatcher.warehouses["north"].refusals.declines.values().flat_map(it => it.keys())
  for at, want in wants {
    // By rule 5, declined needs that take over 10 minutes to go round keep out the last.
    if pause is not :usual and declined.size > 1 and declined.has("{at}") { continue }
    if stock[want.shelf] > 0 and want.urgency.level > wants[refused].urgency.level {
      expect offered.has(at)
    }
  }
}

test "an order that always gets a 4xx never keeps a more urgent need from being offered again" (
  seed: u64,
) {
  var rng = random.new(seed)
  for pause in Pause.all {
    for refusal in [Outcome.not_taken(pause.length), :rejected(pause.length), :declined] {
      expect_more_urgent_needs_offered(refusal, pause, edit rng)
    }
  }
}

test "a 404 after a repeated 422 doesn't use up the turn of its item's declined needs" {
  var desk = lone_north()
  desk.merge([reported("crag", 5, :urgent), reported("tor", 5, :urgent)])
  desk.merge([reported("moor", 5, :critical, "rice"), reported("fen", 5, :routine, "rice")])
  desk.expect_calls([("moor", :declined), ("crag", :declined), ("tor", :declined)])
  desk.expect_calls([("fen", :accepted(0))])
  desk.uptime = 10m
  desk.expect_calls([("crag", :declined), ("fen", :not_taken(0s)), ("moor", :accepted(5))])
}

test "after a 400, an item that a warehouse lacks keeps its turn for the next place" {
  var desk = lone_north()
  desk.merge([reported("moor", 5, :critical, "rice"), reported("crag", 5, :urgent, "rice")])
  desk.merge([reported("fen", 20, :routine)])
  desk.expect_calls([("moor", :accepted(0)), ("fen", :accepted(10))])
  desk.uptime = 30s
  desk.expect_calls([("moor", :rejected(0s)), ("crag", :accepted(5))])
}

// ## The three exceptions to NOTES.md's rule 9, that a warehouse gets to ship what it has

test "a 404's pauses can make the declined needs too many to answer in 10 minutes" {
  var desk = lone_north(), offers = Map<Text, Int>()
  desk.merge(List.filled_by(25, at => reported("hills/{at}", 5, :critical)))
  desk.merge([reported("fen", 5, :routine, "rice")])
  while desk.uptime < 1h and desk.await_order() is some(order) {
    offers.increment(order.place)
    desk.reply("north", if order.place == "fen" { :not_taken(0s) } else { :declined })
  }

  for at in 0..25 { expect (offers["hills/{at}"] > 1) == (at < 20) }
}

test "a village is no longer cut off if its 422 lapses while the warehouse is busy" {
  var desk = lone_north()
  desk.merge(urgent_ashford())
  expect desk.call("north") == "10 blanket to delta/ashford"
  desk.reply("north", :declined)
  expect desk.call("north") == "10 blanket to delta"
  (pause, place) = each((9m, "delta"), (10m, "delta/ashford"))
  desk.reply("north", :busy(pause))
  expect desk.await_order()?.destination() == place
}

test "a busy warehouse is asked for what it lacks while its other need is out with another" {
  var desk = blankets_and_water()
  for _ in 0..3 {
    expect desk.call("north") == "50 blanket to delta/brook"
    expect desk.call("south") == "90 water to delta/ashford"
    desk.reply("north", :busy(0s))
    desk.reply("south", :accepted(0))
    expect desk.call("south") == "50 blanket to delta/brook"
    desk.reply("south", :busy(0s))
    desk.uptime += 30s
  }
}
