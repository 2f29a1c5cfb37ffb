import random
import ./samples { Spot, anywhere, is_inside }

fn backlog_of(reports: [(Str, Int, Urgency)]) -> Backlog {
  var backlog = Backlog.new()
  for turn, (place, quantity, urgency) in reports {
    backlog.report(place, quantity, Rank { urgency, turn })
  }

  backlog
}

// Orders all that can be ordered, and leaves the orders unanswered.
fn Backlog.order_all(edit self) -> Text {
  var orders = List<Text>()
  while @next(anywhere()) is some(next) {
    expect @order(next.place, next.quantity)
    orders.push("{next.place} {next.quantity} {next.rank.urgency.name}")
  }

  orders.join(", ")
}

fn orders_for(reports: [(Str, Int, Urgency)]) -> Text {
  var backlog = backlog_of(reports)
  backlog.order_all()
}

test "overlapping reports make one order for each place" {
  expect orders_for([("d/a", 40, :routine), ("d/a", 50, :routine), ("d", 120, :routine)])
    == "d/a 50 routine, d 70 routine"
}

test "the most urgent goes first, and then the oldest" {
  expect orders_for([("d/a", 1, :routine), ("d/c", 2, :urgent), ("d/b", 3, :urgent)])
    == "d/c 2 urgent, d/b 3 urgent, d/a 1 routine"
}

test "a small critical report doesn't make a large routine one critical" {
  expect orders_for([("d/a", 900, :routine), ("d/a", 10, :critical), ("d/b", 5, :urgent)])
    == "d/a 10 critical, d/b 5 urgent, d/a 890 routine"
}

test "a district's urgency passes to its villages, up to the amount that it reported" {
  expect orders_for([("d/a", 60, :routine), ("e", 5, :urgent), ("d", 50, :critical)])
    == "d/a 50 critical, e 5 urgent, d/a 10 routine"
}

test "a district's critical report isn't added to its village's" {
  expect orders_for([("d", 50, :critical), ("d", 200, :routine), ("d/a", 40, :critical)])
    == "d/a 40 critical, d 10 critical, d 150 routine"
}

test "a province's turn goes to a critical district, even if its village's report is routine" {
  expect orders_for([
    ("p", 50, :critical),
    ("p/e/x", 50, :routine),
    ("p/d", 40, :critical),
    ("p/d/a", 40, :routine),
  ]) == "p/d/a 40 critical, p/e/x 10 critical, p/e/x 40 routine"
}

test "what isn't accepted returns to the queue, ahead of later requests" {
  var backlog = backlog_of([("d/a", 50, :urgent), ("d/b", 20, :urgent)])
  expect backlog.order("d/a", 50)
  backlog.settle("d/a", "d/a", 50, 15)
  expect backlog.cover("d/a").accepted == 15 and backlog.cover("d").accepted == 15
  expect backlog.order_all() == "d/a 35 urgent, d/b 20 urgent"
}

test "a district's unanswered order delays its villages until it's refused" {
  var backlog = backlog_of([("d", 100, :routine)])
  expect backlog.order_all() == "d 100 routine"
  backlog.report("d/a", 30, Rank { urgency: :critical, turn: 1 })
  expect backlog.order_all() == "" and not backlog.order("d/a", 1)

  backlog.settle("d", "d", 100, 0)
  expect backlog.order_all() == "d/a 30 critical, d 70 routine"
}

test "an excluded place is passed over" {
  backlog = backlog_of([("d/a", 50, :critical), ("d/b", 20, :routine)])
  rejected = Set<Text>.of(["d/a"])
  expect backlog.next(Access { ..anywhere(), rejected })?.place == "d/b"
}

test "a district's shipment is shared among its villages, and only the rest is ordered" {
  var backlog = backlog_of([("d", 100, :routine)])
  expect backlog.order("d", 100)
  backlog.settle("d", "d", 100, 100)
  backlog.report("d/a", 80, Rank { urgency: :routine, turn: 1 })
  backlog.report("d/b", 70, Rank { urgency: :critical, turn: 2 })
  backlog.share_out()
  expect backlog.cover("d/b") == Cover { accepted: 70, from_above: 70, direct: 70 }
  expect backlog.cover("d/a") == Cover { accepted: 30, from_above: 30, direct: 30 }
  expect backlog.cover("d") == Cover { accepted: 100 }
  expect backlog.order_all() == "d/a 50 routine"
}

// Has goods accepted for a place, and then merges a batch of reports.
fn shared_among(source: Str, stock: Int, reports: [(Str, Int, Urgency)]) -> Backlog {
  var backlog = backlog_of([(source, stock, :routine)])
  expect backlog.order(source, stock)
  backlog.settle(source, source, stock, stock)
  for at, (place, quantity, urgency) in reports {
    backlog.report(place, quantity, Rank { urgency, turn: at + 1 })
  }

  backlog.share_out()
  backlog
}

test "a district's urgency passes to its villages when a province's shipment is shared" {
  backlog =
    shared_among("p", 100, [("p/d", 50, :critical), ("p/d/a", 70, :routine), ("p/e", 100, :urgent)])
  expect ["p/d", "p/d/a", "p/e"].map(place => backlog.cover(place).accepted) == [50, 50, 50]
}

test "a district's critical report isn't added to its village's when a shipment is shared" {
  backlog = shared_among("p", 90, [
    ("p/d", 50, :critical),
    ("p/d", 200, :routine),
    ("p/d/a", 40, :critical),
    ("p/e", 40, :urgent),
  ])
  expect ["p/d", "p/d/a", "p/e"].map(place => backlog.cover(place).accepted) == [50, 40, 40]
}

test "a critical report only gets the share that it still needs ahead of the others" {
  var backlog = backlog_of([("d", 100, :routine), ("d/a", 60, :routine)])
  expect backlog.order_all() == "d/a 60 routine, d 40 routine"
  backlog.settle("d", "d", 40, 40)
  backlog.settle("d/a", "d/a", 60, 20)
  backlog.report("d/a", 30, Rank { urgency: :critical, turn: 2 })
  backlog.report("d/b", 70, Rank { urgency: :urgent, turn: 3 })
  backlog.share_out()
  expect backlog.cover("d/a").from_above == 10 and backlog.cover("d/b").from_above == 30
}

test "a district keeps the part that only it reported" {
  var backlog = backlog_of([("d/a", 30, :critical), ("d", 100, :routine)])
  expect backlog.order_all() == "d/a 30 critical, d 70 routine"
  backlog.settle("d", "d", 70, 70)
  backlog.settle("d/a", "d/a", 30, 0)
  expect backlog.order_all() == "d/a 30 critical"
}

// ## Corrections and withdrawals

fn Backlog.ship(edit self, place: Str, quantity: Int, by_way_of: Str? = none) {
  expect @order(place, quantity)
  @settle(place, by_way_of else place, quantity, quantity)
}

// Merges a batch that changes one report.
fn Backlog.change(edit self, turn: Int, place: Str, quantity: Int, urgency: Urgency = :routine) {
  @revise(place, quantity, Rank { urgency, turn })
  @free_goods()
  @share_out()
}

test "a withdrawn report takes its quantity, its urgency and its turn with it" {
  var backlog =
    backlog_of([("d/a", 400, each(Urgency.all)), ("d/b", 50, :routine), ("d/a", 100, :routine)])
  backlog.change(0, "d/a", 0)
  expect backlog.order_all() == "d/b 50 routine, d/a 100 routine"
}

test "a corrected report keeps its turn, at its own urgency" {
  var backlog = backlog_of([("a", 1, :urgent), ("b", 400, each(Urgency.all)), ("c", 3, :urgent)])
  backlog.change(1, "b", 2, :urgent)
  expect backlog.order_all() == "a 1 urgent, b 2 urgent, c 3 urgent"
}

test "a report that was met has its old turn if it's corrected upward" {
  var backlog = backlog_of([("a", 10, :routine), ("b", 5, :routine)])
  backlog.ship("a", 10)
  backlog.change(0, "a", 30)
  expect backlog.order_all() == "a 20 routine, b 5 routine"
}

test "a need that was raised before it was met keeps its turn, whichever other report changes" {
  var backlog =
    backlog_of([("a", 10, :routine), ("b", 5, :routine), ("a", 30, :routine), ("a", 20, :routine)])
  backlog.ship("a", 10)
  (turn, quantity) = each((3, 0), (2, 30), (0, 10))
  backlog.change(turn, "a", quantity)
  expect backlog.order_all() == "a 20 routine, b 5 routine"
}

test "a turn that only a mistake kept open is lost with it" {
  var backlog = backlog_of([("a", 10, :routine), ("a", 4000, :routine), ("b", 5, :routine)])
  backlog.ship("a", 10)
  backlog.report("a", 30, Rank { urgency: :routine, turn: 3 })
  backlog.change(1, "a", each(0, 4))
  expect backlog.order_all() == "b 5 routine, a 20 routine"
}

test "a correction that adds an item which is already met lends its turn to nobody" {
  var backlog = Backlog.new()
  backlog.report("b", 5, Rank { urgency: :routine, turn: 1 })
  backlog.report("a", 33, Rank { urgency: :routine, turn: 2 })
  backlog.ship("a", 31)
  backlog.change(0, "a", 21)
  expect backlog.order_all() == "b 5 routine, a 2 routine"
}

test "a district's surplus meets later needs inside it, and none outside" {
  var backlog = backlog_of([("p/d", 100, :routine)])
  backlog.ship("p/d", 100)
  backlog.change(0, "p/d", 0)
  backlog.change(1, "p/e", 30)
  backlog.change(2, "p/d/a", 60)
  expect backlog.cover("p/d/a").from_above == 60 and backlog.order_all() == "p/e 30 routine"
}

fn Backlog.accepted(self, places: [Str]) -> List<Int> { places.map(it => @cover(it).accepted) }

test "freed goods go to the most urgent, apart from what a district on the way was promised" {
  var backlog = shared_among("p", 200, [
    ("p/d/a", 200, :critical),
    ("p/d", 80, :routine),
    ("p/d/b", 100, :routine),
    ("p/e", 150, :urgent),
  ])
  backlog.change(1, "p/d/a", 0)
  expect backlog.accepted(["p", "p/d", "p/d/a", "p/d/b", "p/e"]) == [200, 80, 0, 80, 120]
  expect backlog.order_all() == "p/e 30 urgent, p/d/b 20 routine"
}

test "a village keeps what was delivered to it, and goods from above up to what it reports" {
  var backlog = backlog_of([("d/a", 1000, :routine), ("d/b", 1000, :routine)])
  backlog.ship("d/a", 700, by_way_of: "d")
  backlog.ship("d/a", 300)
  (corrected, shares) = each((400, [700, 300]), (200, [500, 500]), (0, [300, 700]))
  backlog.change(0, "d/a", corrected)
  expect backlog.accepted(["d/a", "d/b"]) == shares
}

test "of its goods from above, a village keeps those that were delivered nearest" {
  var backlog = backlog_of([("p/d/a", 100, :routine), ("p/e", 50, :routine)])
  for place in each(["p", "p/d"], ["p/d", "p"]) { backlog.ship("p/d/a", 50, by_way_of: place) }
  backlog.change(0, "p/d/a", 50)
  expect backlog.accepted(["p/d/a", "p/e"]) == [50, 50]
}

test "a district's surplus isn't swapped for the province's goods that its village was promised" {
  var backlog = backlog_of([("p/d/a", 50, :routine), ("p/d", 100, :routine), ("p/e", 50, :urgent)])
  backlog.ship("p/d/a", 50, by_way_of: "p")
  backlog.ship("p/d", 50)
  backlog.change(1, "p/d", 0)
  expect backlog.accepted(["p/d", "p/d/a", "p/e"]) == [100, 50, 0]
  expect backlog.order_all() == "p/e 50 urgent"
}

test "freed goods don't leave the place that they were delivered to" {
  var backlog = backlog_of([("p/d/a", 50, :routine), ("p/d/b", 50, :routine), ("p/e", 50, :urgent)])
  backlog.ship("p/d/a", 50, by_way_of: "p")
  backlog.ship("p/d/b", 50, by_way_of: "p/d")
  (turn, place, shares) = each((0, "p/d/a", [50, 50]), (1, "p/d/b", [100, 0]))
  backlog.change(turn, place, 0)
  expect backlog.accepted(["p/d", "p/e"]) == shares
}

test "goods by way of a district are freed when they're accepted, if their need has gone" {
  var backlog = backlog_of([("d/a", 400, :critical), ("d/b", 300, :routine)])
  expect backlog.order("d/a", 400)
  backlog.change(0, "d/a", 150)
  expect backlog.next(anywhere())?.quantity == 300
  backlog.settle("d/a", "d", 400, 400)
  expect backlog.accepted(["d/a", "d/b"]) == [150, 250] and backlog.order_all() == "d/b 50 routine"
}

test "promised goods aren't freed on the strength of an unanswered order" {
  var backlog = backlog_of([("d/a", 400, :critical), ("d/a", 300, :routine), ("d/b", 90, :urgent)])
  backlog.ship("d/a", 100, by_way_of: "d")
  expect backlog.order("d/a", 300)
  backlog.change(0, "d/a", 0)
  expect backlog.accepted(["d/a", "d/b"]) == [100, 0]

  (answer, shares) = each((0, [100, 0]), (250, [350, 0]))
  backlog.settle("d/a", "d/a", 300, answer)
  expect backlog.accepted(["d/a", "d/b"]) == shares
}

test "an answer frees nothing if no need has gone" {
  var backlog = backlog_of([("p/d", 100, :routine)])
  expect backlog.order("p/d", 100)
  backlog.report("p/d/a", 150, Rank { urgency: :routine, turn: 1 })
  backlog.report("p/e", 50, Rank { urgency: :critical, turn: 2 })
  backlog.ship("p/d/a", 50)
  backlog.settle("p/d", "p", 100, 100)
  expect backlog.accepted(["p/d/a", "p/e"]) == [150, 0]
}

// ## A plain model, written from the spec's words

type Small = Int where 1 <= it <= 40
type Step = report(Spot, Small, Urgency) | order | answer(which: u8, accepted: u8)

type Model {
  reports: List<(Spot, Int, Urgency)> = [],
  unanswered: List<Shortfall> = [],
  accepted: List<Shortfall> = [],
}

fn Model.need(self, spot: Spot) -> Int {
  var own = 0, villages = 0
  for (reported, quantity, _) in @reports {
    if reported == spot { own = max(own, quantity) }
  }

  for inner in Spot.all {
    if inner.parent == spot.path { villages += @need(inner) }
  }

  max(own, villages)
}

fn total_inside(orders: [Shortfall], spot: Spot) -> Int {
  orders.sum(order => if is_inside(order.place, spot) { order.quantity } else { 0 })
}

// A report may only be passed over if it's covered, or a place around it has all that it needs.
fn Model.expect_none_passed_over(self, backlog: Backlog, chosen: Shortfall?) {
  for (spot, quantity, urgency) in @reports {
    if chosen is some(order) and order.rank.urgency.level >= urgency.level { continue }
    coming = Spot.all.map(it => backlog.cover(it.path).accepted + total_inside(@unanswered, it))
    expect coming[Int(spot)] >= quantity
      or Spot.all.any(it => is_inside(spot.path, it) and coming[Int(it)] == @need(it))
  }
}

fn Model.step(edit self, edit backlog: Backlog, step: Step) {
  match step {
    :report(spot, quantity, urgency) => {
      backlog.report(spot.path, quantity, Rank { urgency, turn: @reports.size })
      backlog.share_out()
      @reports.push((spot, quantity, urgency))
    }
    :order => {
      next = backlog.next(anywhere())
      @expect_none_passed_over(backlog, next)
      order = next else return
      expect backlog.order(order.place, order.quantity)
      @unanswered.push(order)
    }
    :answer(which, offered) => {
      if @unanswered.is_empty() { return }
      order = @unanswered.remove(Int(which) % @unanswered.size)
      quantity = min(Int(offered), order.quantity)
      backlog.settle(order.place, order.place, order.quantity, quantity)
      @accepted.push(Shortfall { ..order, quantity })
    }
  }
}

test "nothing is ordered twice or promised twice, and in the end every need is met" (
  steps: List<Step>,
) {
  var backlog = Backlog.new(), model = Model {}
  for step in steps {
    before = Spot.all.map(spot => backlog.cover(spot.path).accepted)
    model.step(edit backlog, step)

    // Whatever could be shared out already has been.
    var shared_again = copy backlog
    shared_again.share_out()
    expect shared_again == backlog

    for spot in Spot.all {
      cover = backlog.cover(spot.path)
      inner =
        Spot.all.sum(it => if it.parent == spot.path { backlog.cover(it.path).accepted } else { 0 })
      expect cover.accepted + total_inside(model.unanswered, spot) <= model.need(spot)
      expect cover.accepted == total_inside(model.accepted, spot) + cover.from_above
      expect cover.accepted >= before[Int(spot)] and cover.accepted >= inner
      expect spot.parent != "" or cover.from_above == 0
    }
  }

  while backlog.next(anywhere()) is not none or not model.unanswered.is_empty() {
    model.step(edit backlog, :order)
    model.step(edit backlog, :answer(0, 255))
  }

  for spot in Spot.all { expect backlog.cover(spot.path).accepted == model.need(spot) }
  expect backlog.demands.is_empty()
}

type Batch = List<(Spot, Small, Urgency)> where it.size <= 8

test "a shipment is all shared out, and nothing goes to a less urgent need than one that's left" (
  is_to_province: Bool,
  stock: Small,
  batch: Batch,
) {
  source: Spot = if is_to_province { :province } else { :district }
  reports = batch.filter(it => it.0 != source and is_inside(it.0.path, source))
  backlog = shared_among(source.path, stock, reports.map(it => (it.0.path, Int(it.1), it.2)))
  villages = Spot.all.filter(it => it.parent == source.path)
  model = Model { reports: reports.map(it => (it.0, Int(it.1), it.2)) }
  expect villages.sum(it => backlog.cover(it.path).accepted) == min(stock, model.need(source))

  for (spot, quantity, urgency) in reports {
    if backlog.cover(spot.path).accepted >= quantity { continue }
    for village in villages {
      as_urgent = reports.filter(it => is_inside(it.0.path, village) and Int(it.2) <= Int(urgency))
      expect backlog.cover(village.path).accepted <= as_urgent.sum(it => Int(it.1))
    }
  }
}

// ## The spec's rule for needs, applied to just the more urgent reports

type Reported = (Text, Int, Urgency)

// Reports for "land/p" and the places up to three levels inside it.
fn draw_reports(seed: u64) -> List<Reported> {
  var rng = random.new(seed)
  List.filled_by(1 + rng.below(12), _ => {
    var place = "land/p"
    depth = rng.below(4)
    for _ in 0..depth { place.add("/{rng.below(2)}") }
    (place, 1 + rng.below(80 >> depth), Urgency.all[rng.below(3)])
  })
}

fn need_of(reports: [Reported], place: Str) -> Int {
  own = reports.filter(it => it.0 == place).map(it => it.1).max() else 0
  if not reports.any(it => it.0.starts_with("{place}/")) { return own }
  max(own, need_of(reports, "{place}/0") + need_of(reports, "{place}/1"))
}

test "stock that's enough for the more urgent reports meets them all, whatever else is reported" (
  seed: u64,
) {
  drawn = draw_reports(seed)
  reports = drawn.map(it => (it.0[..], it.1, it.2))
  for least in Urgency.all {
    pressing = drawn.filter(it => Int(it.2) <= Int(least))
    stock = need_of(pressing, "land/p")
    if stock == 0 { continue }

    // The stock is in a warehouse, which runs out just as the orders get less urgent.
    var ordering = backlog_of(reports), left = stock
    while ordering.next(anywhere()) is some(next) and Int(next.rank.urgency) <= Int(least) {
      expect ordering.order(next.place, next.quantity)
      ordering.settle(next.place, next.place, next.quantity, next.quantity)
      left -= next.quantity
    }

    expect left == 0 and pressing.all(it => ordering.cover(it.0).accepted >= it.1)

    // The stock has already been shipped to a place above.
    sharing = shared_among("land", stock, reports)
    expect pressing.all(it => sharing.cover(it.0).accepted >= it.1)
  }
}

// ## Drawn histories with corrections, in a deeper tree

const deep_places: List<Text> = ["p", "p/d", "p/d/a", "p/d/a/x", "p/d/a/y", "p/d/b", "p/e", "p/e/a"]

type History {
  backlog: Backlog = Backlog.new(),
  reports: List<Reported> = [],  // by turn, with 0 for one that's withdrawn
  unanswered: List<Shortfall> = [],
  delivered: Map<Text, Int> = Map(),
}

fn History.take_any_step(edit self, edit rng: random.Rng) {
  urgency = Urgency.all[rng.below(3)]
  match rng.below(8) {
    0 => {
      (place, quantity) = (deep_places[rng.below(deep_places.size)], 1 + rng.below(40))
      @backlog.report(place, quantity, Rank { urgency, turn: @reports.size })
      @backlog.share_out()
      @reports.push((place, quantity, urgency))
    }
    1..=2 => if not @reports.is_empty() {
      (turn, quantity) = (rng.below(@reports.size), rng.below(2) * rng.below(60))
      @reports[turn].1 = quantity
      @reports[turn].2 = urgency
      @backlog.change(turn, @reports[turn].0, quantity, urgency)
    }
    3..=5 => if @backlog.next(anywhere()) is some(order) {
      expect @backlog.order(order.place, order.quantity)
      around = plan.lineage(order.place)
      @unanswered.push(Shortfall { ..order, destination: around[rng.below(around.size)] })
    }
    else => if not @unanswered.is_empty() {
      order = @unanswered.remove(rng.below(@unanswered.size))
      accepted = min(order.quantity, [0, 5, 100, 100][rng.below(4)])
      @backlog.settle(order.place, order.destination, order.quantity, accepted)
      @delivered.get_or_insert(order.destination, 0) += accepted
    }
  }
}

// All that was delivered to a place is set aside there or inside it, and the covers say the same.
fn History.expect_origins_to_agree(self) {
  for id, name in @backlog.names {
    inside = @backlog.ids.values().filter(it => @backlog.tally.is_within(it, id))
    lineage = @backlog.tally.supplies[id].lineage
    above = lineage[..lineage.size - 1]
    origins = @backlog.origins
    expect inside.sum(it => origins.count(it, [id])) == (@delivered.get(name) else 0)
    expect inside.sum(it => origins.count(it, above)) == @backlog.covers[id].from_above
    expect origins.count(id, lineage) == @backlog.covers[id].direct
  }
}

test "whatever is corrected, goods stay where they can be, and none wait to be freed or shared" (
  seed: u64,
) {
  var history = History {}, rng = random.new(seed)
  for _ in 0..120 {
    before = history.reports.map(it => (it.1, history.backlog.cover(it.0)))
    history.take_any_step(edit rng)
    history.expect_origins_to_agree()
    for turn, (asked, promised) in before {
      (place, quantity, _) = history.reports[turn]
      (cover, kept) = (history.backlog.cover(place), min(asked, quantity))
      expect cover.accepted >= min(promised.accepted, kept)
      expect cover.from_above >= min(promised.from_above, kept)
    }

    var again = copy history.backlog
    again.free_goods()
    again.share_out()
    expect again.covers == history.backlog.covers
  }
}
