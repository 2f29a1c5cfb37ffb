// These tests run the real main against fake warehouses, on a simulated disk, network and clock.
// Each test begins on 2027-03-01 at 09:00 UTC.
import json { Json }
import tasks
import time
import server/scenarios {
  CommandResult, FakeResponse, HostProcess, PeerRequest, Peers, peer_address, run_command, set_peer,
  start_command, write_file, wait, power_loss, set_disk_fault, set_peer_behavior, Behavior,
  move_clock, main_host,
}
import ./backlog { Urgency }
import ./plan { Quantities, Quantity }
import ./samples { Spot, blankets, correction, is_inside, line, withdrawal }

with scenarios

data Shipment {
  warehouse: Text,
  place: Text,
  item: Text,
  ordered: Int,
  accepted: Int,
  urgency: Text,
}

type RateLimit =
  | unlimited
  | one_a_second
  | one_in(Int)  // It takes the first call, and then one in so many.

// Each warehouse has one stock, from which it supplies any item but tents. Those never run out.
shared type Warehouses {
  stock: Map<Text, Int> = Map.of_pairs([("north", 1000), ("south", 1000)]),
  shipments: Map<Text, Shipment> = Map(),  // by order id
  // the status for an item and a place that's turned down
  refusals: Map<(Text, Text), u16> = Map(),
  has_boats: Set<Text> = Set(),  // the warehouses that turn nothing down
  // For a warehouse and a place, a stock that it gets with each of its next refusals of that place.
  restocks: Map<(Text, Text), Deque<Int>> = Map(),
  capacity: Map<Text, Int> = Map(),  // A warehouse answers 413 to an order for more.
  lacking: Map<Text, Int> = Map(),   // for each item, how many more orders will find none of it
  // The rest are just north's.
  rate_limit: RateLimit = :unlimited,
  when_busy: FakeResponse = FakeResponse { status: 429 },
  last_taken: Moment = Moment.epoch(),
  calls: List<Text> = [],  // the order id of each, whatever the response
}

fn Warehouses.is_too_busy(self, now: Moment) -> Bool {
  match @rate_limit {
    :unlimited => false
    :one_a_second => now < @last_taken + 1s
    :one_in(count) => (@calls.size - 1) % count != 0
  }
}

Warehouses is Peers {
  fn respond(edit self, request: PeerRequest) -> FakeResponse {
    ["PUT", "orders", id] = request.route else return FakeResponse { status: 404 }
    if request.peer == "north" {
      @calls.push(id)
      if @is_too_busy(request.at) { return @when_busy }
      @last_taken = request.at
    }

    ordered = request.int_at("quantity")
    (place, item) = (request.text_at("place"), request.text_at("item"))
    if ordered > (@capacity.get(request.peer) else ordered) { return FakeResponse { status: 413 } }
    if not @has_boats.has(request.peer) and @refusals.get((item, place)) is some(status) {
      if edit @restocks.get((request.peer, place)) is some(coming) {
        @stock[request.peer] += coming.pop_front() else 0
      }

      return FakeResponse { status }
    }

    if not @shipments.has(id) {
      var accepted = if item == "tent" { ordered } else { min(ordered, @stock[request.peer]) }
      if edit @lacking.get(item) is some(count) and count > 0 {
        count -= 1
        accepted = 0
      }

      if item != "tent" { @stock[request.peer] -= accepted }
      urgency = request.text_at("urgency")
      @shipments[id] = Shipment { warehouse: request.peer, place, item, ordered, accepted, urgency }
    }

    shipment = @shipments[id]
    expect shipment.warehouse == request.peer
      and shipment.ordered == ordered
      and shipment.place == place
    FakeResponse { body: "\{\"accepted\":{shipment.accepted}\}" }
  }
}

with Peers = Warehouses {}

const run_worker = "run --plan plan.json --data data"

// What to put in plan.json. There's one period, w1.
data SamplePlan {
  places: List<Text> = ["delta/ashford", "delta/brook", "hill/crag"],
  items: List<Text> = ["blanket", "water", "tent"],
  kits: Map<Text, Quantities>? = none,
  length: Duration = 20m,  // of the period, from when the test begins
  warehouses: List<Text> = ["north", "south"],
  urls: Map<Text, Text> = Map(),  // for those that aren't at a fake's address
  order_limits: Text? = none,     // in JSON, so that it can be wrong in any way
}

data PlanJson is Json {
  places: List<Text>,
  items: List<Text>,
  kits: Map<Text, Quantities>?,
  periods: Map<Text, Moment>,
  warehouses: Map<Text, Text>,
  order_limits: json.RawJson?,
}

fn SamplePlan.json(self) -> Text {
  start = time.parse("2027-03-01T09:00:00Z") else panic("it's a time")
  json.encode(PlanJson {
    places: @places,
    items: @items,
    kits: @kits,
    periods: Map.of_pairs([("w1", start + @length)]),
    warehouses: Map.of(@warehouses, name => (name, @urls.get(name) else peer_address(name))),
    order_limits: @order_limits.map(text => json.RawJson.read_json(text) else panic("it's JSON")),
  })
}

const north_only = SamplePlan { warehouses: ["north"] }

fn family_kit(
  contents: [(Text, Quantity)] = [("blanket", 2), ("water", 20)],
) -> Map<Text, Quantities> {
  Map.of_pairs([("family", Map.of_pairs(contents))])
}

fn with_plan(plan: SamplePlan = SamplePlan {}, story: fn()) {
  scenarios.run(main, autostart: false, files: [("plan.json", plan.json())], story)
}

// The next worker to start takes this up.
fn change_plan(plan: SamplePlan) { write_file("plan.json", plan.json()) }

fn set_stock(stock: [(Text, Int)]) {
  for (name, count) in stock { Peers.stock[name] = count }
}

// Starts a worker on one batch of requests, and leaves its input open.
fn start_worker(options: Str = "", requests: [Text] = []) -> HostProcess {
  worker = start_command("{run_worker} {options}".trim())
  if not requests.is_empty() { type_lines(worker, requests) }
  worker
}

fn type_lines(worker: HostProcess, lines: [Text]) { worker.type_text("{lines.join("\n")}\n") }

fn kill(worker: HostProcess) {
  worker.signal(:kill)
  expect worker.wait_for_exit(1s) is not none
}

fn any_order(_shipment: Shipment) -> Bool { true }
fn with_goods(shipment: Shipment) -> Bool { shipment.accepted > 0 }

// The orders that weren't turned down, with how much of each was accepted. They're sorted by
// warehouse, and each one's are in the order that they came.
fn orders(is_wanted: fn(Shipment) -> Bool = any_order) -> List<Text> {
  Peers.shipments.values().filter(is_wanted).sorted_by(it => it.warehouse[..]).map(it => {
    "{it.warehouse}: {it.accepted}/{it.ordered} {it.urgency} {it.item} to {it.place}"
  })
}

// Waits, and then returns the item of each of north's first calls that it gave a quantity for, and
// that quantity.
fn answers_to_first(calls: Size, within: Duration) -> List<(Text, Int)> {
  wait(within)
  Peers.calls.first_items(calls).filter_map(id => {
    shipment = try Peers.shipments.get(id)
    (copy shipment.item, shipment.accepted)
  })
}

// Returns each status that a team heard, with the number of blankets that it was promised.
fn heard(output: Str, team: Str) -> List<Text> {
  output.lines().filter_map(text => {
    notice = json.parse(text) catch e { panic("a notice is JSON: {e}") }
    if notice.at("team").as_text() != team { return none }
    status = try notice.at("status").as_text()
    if notice.at("items").at("blanket").at("accepted").as_int() is some(count) {
      "{status} {count}"
    } else {
      status
    }
  })
}

fn ask(worker: HostProcess, team: Str, place: Str, count: Int, urgency: Str = "routine") {
  type_lines(worker, [line(team, place, blankets(count), urgency)])
}

test "overlapping requests are held, merged and ordered once, and every team hears" {
  with_plan(() => {
    worker = start_worker()
    ask(worker, "red", "delta/ashford", 40)
    wait(2s)
    ask(worker, "blue", "delta/ashford", 50)
    ask(worker, "green", "delta", 120)
    wait(2s)
    expect orders().is_empty()

    wait(5s)
    expect orders()
      == ["north: 50/50 routine blanket to delta/ashford", "south: 70/70 routine blanket to delta"]
    expect heard(worker.stdout(), "red") == ["waiting 0", "covered 40"]
    expect heard(worker.stdout(), "blue") == ["waiting 0", "covered 50"]
    expect heard(worker.stdout(), "green") == ["waiting 0", "covered 120"]
    expect worker.exit_code() is none

    worker.close_input()
    expect worker.wait_for_exit(5s) == 0
    expect worker.stderr()
      == "journal: journal wasn't in data, so a new empty one was created there\n"
  })
}

test "a steady stream of requests doesn't extend the hold, and the next one gets its own" {
  with_plan(() => {
    worker = start_worker()
    for count in 1..=3 {
      expect orders().is_empty()
      ask(worker, "team {count}", "delta", count * 10)
      wait(2s)
    }

    expect orders() == ["north: 30/30 routine blanket to delta"]
    for count in 4..=6 {
      expect Peers.shipments.size == 1
      ask(worker, "team {count}", "delta", count * 11)
      wait(2s)
    }

    expect orders()
      == ["north: 30/30 routine blanket to delta", "north: 36/36 routine blanket to delta"]
  })
}

test "the hold ends with the input, and a request that was being held survives a kill" {
  with_plan(() => {
    killed = start_worker("--hold 10m")
    ask(killed, "red", "delta", 10)
    wait(1m)
    kill(killed)
    expect orders().is_empty()

    worker = start_worker("--hold 10m")
    worker.close_input()
    expect worker.wait_for_exit(5s) == 0 and heard(worker.stdout(), "red") == ["covered 10"]
  })
}

test "a later run subtracts what's already on the way" {
  with_plan(() => {
    expect run_command(run_worker, line("red", "delta", blankets(100))).exit_code == 0
    later = run_command(run_worker, line("blue", "delta/brook", blankets(130)))
    expect orders()
      == ["north: 100/100 routine blanket to delta", "north: 30/30 routine blanket to delta/brook"]
    expect later.stdout.ends_with(`{"requested":130,"accepted":130,"from_above":100}}}` + "\n")
    expect heard(later.stdout, "red").is_empty()
  })
}

test "a partial acceptance returns to the queue, and what's never covered expires" {
  with_plan(() => {
    set_stock([("north", 30), ("south", 0)])
    worker = start_worker()
    ask(worker, "red", "delta/ashford", 100)
    ask(worker, "blue", "delta/brook", 40, "critical")
    wait(10s)
    expect heard(worker.stdout(), "blue") == ["waiting 0", "partial 30"]

    Peers.stock["south"] = 25
    worker.close_input()
    expect worker.wait_for_exit(21m) == 0
    expect heard(worker.stdout(), "blue") == ["waiting 0", "partial 30", "covered 40"]
    expect heard(worker.stdout(), "red") == ["waiting 0", "partial 15", "expired 15"]
  })
}

test "a request that's sent again counts once, and a bad line doesn't stop the others" {
  with_plan(() => {
    request = line("red", "delta", blankets(10))
    input = [request, "oops", "", request, line("red", "delta", blankets(99))].join("\n")
    first = run_command(run_worker, input)
    expect first.exit_code == 0 and first.stdout.contains(`{"status":"refused","line":2,`)
    expect heard(first.stdout, "red") == ["waiting 0", "refused", "covered 10"]
    expect heard(run_command(run_worker, request).stdout, "red") == ["covered 10"]
    expect orders() == ["north: 10/10 routine blanket to delta"]
  })
}

test "a request with an unknown name, or for too much, is refused and isn't remembered" {
  with_plan(SamplePlan { kits: family_kit() }, () => {
    (request, reason) = each(
      (
        line("red", "delta/ashford", `"items":{"blanket":40,"item8":10}`, "critical"),
        "unknown item 'item8'",
      ),
      (
        line("red", "delta/ashford", `"items":{"water":-10}`, "critical"),
        "items.water must be 0 to 1000000000000",
      ),
      (line("red", "delta/ashford", `"kits":{"health":1}`, "critical"), "unknown kit 'health'"),
      (
        line("red", "delta/ashford", `"kits":{"family":1}`, "critical", "w9"),
        "unknown period 'w9'",
      ),
      (
        line(
          "red",
          "delta/ashford",
          `"items":{"water":1},"kits":{"family":50000000000}`,
          "critical",
        ),
        "it asks for more than 1000000000000 of 'water'",
      ),
    )
    result = run_command(run_worker, "{request}\n{withdrawal("red")}")
    expect result.exit_code == 0
    expect result.stdout.lines()
      == [refusal("red", "1", 1, reason), refusal("red", "1", 2, "there's no request '1'")]
  })
}

test "blank lines count in a refusal's line number" {
  with_plan(() => {
    request = line("red", "delta/ashford", `"items":{"water":10,"insulin":5}`, "critical")
    result = run_command(run_worker, "\n\n{request}\n")
    expect result.exit_code == 0
    expect result.stdout == refusal("red", "1", 3, "unknown item 'insulin'") + "\n"
  })
}

test "a --retry or a --timeout of 0 is refused" {
  with_plan(() => {
    option = each("retry", "timeout")
    result = run_command("{run_worker} --{option} 0s")
    expect result.exit_code == 2 and result.stdout == "" and result.stderr.contains(option)
  })
}

// ## Failures

test "an order with no answer counts as on the way, even after a power cut, until it's answered" {
  with_plan(() => {
    set_peer("north", :slow(15s))
    worker = start_worker()
    ask(worker, "red", "delta", 100)
    wait(2m)
    power_loss()

    restarted = start_worker()
    ask(restarted, "blue", "delta/brook", 130)
    wait(2m)
    expect orders()
      == ["north: 100/100 routine blanket to delta", "south: 30/30 routine blanket to delta/brook"]
    expect heard(restarted.stdout(), "red") == ["partial 30"]

    set_peer("north", :ok)
    restarted.close_input()
    expect restarted.wait_for_exit(1m) == 0 and Peers.shipments.size == 2
    expect heard(restarted.stdout(), "red") == ["partial 30", "covered 100"]
    expect heard(restarted.stdout(), "blue") == ["waiting 0", "partial 30", "covered 130"]
  })
}

// North ships 100 blankets, but its answer comes too late.
fn leave_order_in_doubt() -> HostProcess {
  set_peer("north", :slow(15s))
  worker = start_worker()
  ask(worker, "red", "delta", 100)
  wait(30s)
  expect orders() == ["north: 100/100 routine blanket to delta"]
  worker
}

test "after a restart, a call that has no effect doesn't free an order that may have shipped" {
  with_plan(() => {
    _ = leave_order_in_doubt()
    power_loss()
    set_peer("north", each(:down, :status(429), :status(401), :status(400)))
    worker = start_worker()
    worker.close_input()
    wait(2m)
    expect orders() == ["north: 100/100 routine blanket to delta"]
    expect worker.stdout() == ""

    set_peer("north", :ok)
    expect worker.wait_for_exit(1m) == 0 and heard(worker.stdout(), "red") == ["covered 100"]
    expect Peers.shipments.size == 1
  })
}

test "the worker stays for an order in doubt, even once every request has expired" {
  with_plan(() => {
    worker = leave_order_in_doubt()
    worker.close_input()
    wait(25m)
    expect heard(worker.stdout(), "red") == ["waiting 0", "expired 0"]
    expect worker.exit_code() is none

    set_peer("north", :ok)
    expect worker.wait_for_exit(1m) == 0
    expect heard(worker.stdout(), "red") == ["waiting 0", "expired 0", "covered 100"]
  })
}

test "an order that a warehouse plainly didn't take goes to another" {
  with_plan(() => {
    set_peer("north", each(:down, :status(429), :status(422), :status(401)))
    expect run_command(run_worker, line("red", "delta", blankets(10))).exit_code == 0
    expect orders() == ["south: 10/10 routine blanket to delta"]
  })
}

test "an order that's rejected as a bad request doesn't delay the others" {
  with_plan(() => {
    Peers.refusals[("blanket", "delta/ashford")] = 400
    worker = start_worker()
    ask(worker, "red", "delta/ashford", 5_000_000_000, "critical")
    ask(worker, "blue", "delta/brook", 50, "urgent")
    wait(5m)
    expect heard(worker.stdout(), "blue") == ["waiting 0", "covered 50"]
  })
}

// The statuses that blame an order itself, and not the warehouse or its caller.
table Objection | status: u16 {
  bad_request   | 400
  too_large     | 413
  declined      | 422
}

test "whichever orders the warehouses object to, all the others are shipped" (
  needs: [(Urgency, Objection?); 4],
) {
  with_plan(() => {
    worker = start_worker("--hold 1s --retry 1s")
    var expected = List<(Text, Text, Int)>()
    for at, (urgency, objection) in needs {
      (item, place) = (["blanket", "water"][at % 2], ["delta/ashford", "delta/brook"][at / 2])
      if objection is some(it) {
        Peers.refusals[(item, place)] = it.status
      } else {
        expected.push((item, place, 5))
      }

      type_lines(worker, [line("team {at}", place, "\"items\":\{\"{item}\":5\}", urgency.name)])
    }

    wait(10s)
    expect Peers.shipments.values().map(it => (it.item, it.place, it.accepted)).sorted()
      == expected.sorted()
  })
}

test "a busy warehouse is left alone for as long as it asks" {
  with_plan(() => {
    Peers.stock["south"] = 0
    set_peer_behavior("north", Behavior {
      response: :status(503),
      headers: [("retry-after", "120")],
    })

    worker = start_worker()
    ask(worker, "red", "delta", 10)
    wait(10s)
    set_peer("north", :ok)
    wait(110s)
    expect heard(worker.stdout(), "red") == ["waiting 0"]
    wait(10s)
    expect heard(worker.stdout(), "red") == ["waiting 0", "covered 10"]
  })
}

test "setting the clock back doesn't stretch the hold or a pause" {
  with_plan(() => {
    set_stock([("north", 0), ("south", 0)])
    worker = start_worker()
    ask(worker, "red", "delta", 10)
    wait(1s)
    move_clock(0s - 1h)
    wait(9s)
    expect Peers.shipments.size == 2

    Peers.stock["north"] = 10
    move_clock(0s - 1h)
    wait(30s)
    expect heard(worker.stdout(), "red") == ["waiting 0", "covered 10"]
  })
}

test "a slow warehouse's answer counts if it comes within --timeout" {
  with_plan(() => {
    set_peer("north", :slow(15s))
    worker = start_worker("--timeout 20s")
    ask(worker, "red", "delta", 10)
    wait(25s)
    expect heard(worker.stdout(), "red") == ["waiting 0", "covered 10"]
  })
}

test "a notice that couldn't be printed is printed by the next run" {
  with_plan(() => {
    worker = start_worker()
    ask(worker, "red", "delta", 10)
    wait(2s)
    worker.close_output()
    expect worker.wait_for_exit(1m) == 1
    expect heard(run_command(run_worker).stdout, "red") == ["covered 10"]
  })
}

test "a request that can't be saved isn't confirmed or ordered" {
  with_plan(() => {
    worker = start_worker("--hold 0s")
    wait(1s)
    set_disk_fault(:full)
    ask(worker, "red", "delta", 10)
    expect worker.wait_for_exit(1m) == 1 and worker.stdout() == "" and orders().is_empty()
  })
}

test "two workers can't share a journal" {
  with_plan(() => {
    request = line("red", "delta", blankets(10))
    runs = tasks.map_index(2, _ => run_command(run_worker, request))
    expect runs.map(run => run.exit_code).sorted() == [0, 1]
    expect orders() == ["north: 10/10 routine blanket to delta"]
  })
}

fn shipped(item: Str, place: Str) -> Int {
  Peers.shipments.values()
    .sum(it => if it.item == item and it.place.starts_with(place) { it.accepted } else { 0 })
}

// The teams send their requests again only if they've heard nothing.
fn expect_exact_supply_after(trouble: fn(Str) -> CommandResult) {
  Peers.stock["north"] = 45
  requests = [
    ("red", line("red", "delta/ashford", blankets(40))),
    ("blue", line("blue", "delta/ashford", `"kits":{"family":25}`, "critical")),
    ("green", line("green", "delta", blankets(120), "urgent")),
  ]
  first = trouble(requests.map(it => it.1).join("\n"))
  whole_lines = first.stdout.cut_last('\n')
  var output: Text = if whole_lines.1 is none { "" } else { "{whole_lines.0}\n" }
  unheard = requests.filter(it => heard(output, it.0).is_empty())
  second = run_command(run_worker, unheard.map(it => it.1).join("\n"))
  output.add(second.stdout)

  expect second.exit_code == 0
  expect shipped("blanket", "delta") == 120 and shipped("blanket", "delta/ashford") <= 50
  expect shipped("water", "delta") == 500 and shipped("water", "delta/ashford") == 500
  expect heard(output, "red").last() == "covered 40"
    and heard(output, "blue").last() == "covered 50"
  expect heard(output, "green").last() == "covered 120"
}

test "whatever fails, exactly what's needed is shipped, and every team hears" {
  with_plan(SamplePlan { kits: family_kit() }, () => {
    expect_exact_supply_after(input => simulate(() => run_command(run_worker, input)))
  })
}

test "unreliable warehouses ship exactly what's needed" {
  with_plan(SamplePlan { kits: family_kit() }, () => {
    for name in ["north", "south"] { set_peer(name, :flaky(40)) }
    expect_exact_supply_after(input => {
      simulate(only: [], () => run_command("{run_worker} --retry 1s --timeout 2s", input))
    })
  })
}

// ## Places that a warehouse can't reach

test "a village that every warehouse declines is supplied through its district" {
  with_plan(() => {
    Peers.refusals[("blanket", "delta/ashford")] = 422
    worker = start_worker()
    ask(worker, "red", "delta/ashford", 120, "critical")
    ask(worker, "blue", "delta", 120)
    wait(10s)
    expect orders() == ["north: 120/120 critical blanket to delta"]
    for team in ["red", "blue"] {
      expect heard(worker.stdout(), team) == ["waiting 0", "covered 120"]
    }
  })
}

// Returns the last status that a team heard, and the blankets that it was promised.
fn outcome(output: Str, team: Str) -> Text {
  notices = output.lines().map(text => json.parse(text) catch e { panic("a notice is JSON: {e}") })
  last = notices.last_where(it => it.at("team").as_text() == team) else return "nothing"
  share = last.at("items").at("blanket")
  (accepted, from_above) = (share.at("accepted").as_int(), share.at("from_above").as_int())
  "{last.at("status").as_text() else "?"} {accepted else -1}, {from_above else -1} from above"
}

// Ashford is flooded. Returns the requests of its team, red, and of its district's, blue.
fn flood_ashford() -> Text {
  Peers.refusals[("blanket", "delta/ashford")] = 422
  [
    line("red", "delta/ashford", blankets(50), "critical"),
    line("blue", "delta", blankets(120)),
  ].join("\n")
}

test "a cut-off village's goods keep their urgency, and its team hears that they're above it" {
  with_plan(() => {
    result = run_command(run_worker, flood_ashford())
    expect result.exit_code == 0
    expect orders(with_goods)
      == ["north: 50/50 critical blanket to delta", "north: 70/70 routine blanket to delta"]
    expect outcome(result.stdout, "red") == "covered 50, 50 from above"
    expect outcome(result.stdout, "blue") == "covered 120, 0 from above"
  })
}

test "a cut-off village's goods are its own, even if its district doesn't get its remainder" {
  with_plan(north_only, () => {
    Peers.stock["north"] = 50
    worker = start_worker()
    type_lines(worker, [flood_ashford()])
    wait(1m)
    expect orders(with_goods) == ["north: 50/50 critical blanket to delta"]
    expect outcome(worker.stdout(), "red") == "covered 50, 50 from above"
    expect outcome(worker.stdout(), "blue") == "partial 50, 0 from above"
  })
}

test "a village's goods go straight to it if any warehouse that has some can get there" {
  with_plan(() => {
    Peers.has_boats.add("south")
    (stock, expected, from_above) = each(
      (
        1000,
        "north: 70/70 routine blanket to delta, south: 50/50 critical blanket to delta/ashford",
        0,
      ),
      (0, "north: 50/50 critical blanket to delta, north: 70/70 routine blanket to delta", 50),
    )
    Peers.stock["south"] = stock
    result = run_command(run_worker, flood_ashford())
    expect result.exit_code == 0
    expect orders(with_goods).join(", ") == expected
    expect outcome(result.stdout, "red") == "covered 50, {from_above} from above"
  })
}

test "a cut-off village waits until a place around it has a report, and passes over any without" {
  with_plan(SamplePlan { ..north_only, places: ["p/d/a"] }, () => {
    Peers.refusals[("blanket", "p/d/a")] = 422
    worker = start_worker()
    ask(worker, "red", "p/d/a", 50)
    if each(false, true) {
      wait(11m)
      expect orders().is_empty() and heard(worker.stdout(), "red") == ["waiting 0"]
    }

    ask(worker, "blue", "p", 80)
    wait(10s)
    expect orders(with_goods)
      == ["north: 50/50 routine blanket to p", "north: 30/30 routine blanket to p"]
    expect outcome(worker.stdout(), "red") == "covered 50, 50 from above"

    ask(worker, "green", "p/d", 50)
    wait(10s)
    expect outcome(worker.stdout(), "green") == "covered 50, 50 from above"
  })
}

test "an order by way of a district still counts for its village after a power cut" {
  with_plan(north_only, () => {
    Peers.refusals[("blanket", "delta/ashford")] = 422
    worker = start_worker()
    ask(worker, "red", "delta/ashford", 50)
    wait(10s)
    set_peer("north", :slow(15s))
    ask(worker, "blue", "delta", 50)
    wait(30s)
    expect worker.stderr().ends_with("to north, of 50 blanket for delta, is in doubt\n")
    power_loss()

    // The road has reopened, and south could deliver there.
    Peers.refusals.clear()
    change_plan(SamplePlan { warehouses: ["south", "north"] })
    set_peer("north", :ok)
    result = run_command(run_worker)
    expect result.exit_code == 0
    expect orders() == ["north: 50/50 routine blanket to delta"]
    expect outcome(result.stdout, "red") == "covered 50, 50 from above"
  })
}

test "whatever fails, a cut-off village's goods are shipped just once" {
  with_plan(() => {
    requests = flood_ashford()
    _ = simulate(() => run_command(run_worker, requests))
    result = run_command(run_worker, requests)
    expect result.exit_code == 0

    // The faults decide which warehouse ships each.
    expect orders(with_goods).map(it => it.trim_prefix("north: ").trim_prefix("south: ")).sorted()
      == ["50/50 critical blanket to delta", "70/70 routine blanket to delta"]
    expect outcome(result.stdout, "red") == "covered 50, 50 from above"
  })
}

type Small = Int where 1 <= it <= 40

// What one place of the deeper tree reports, and whether the warehouses decline it.
data Situation { report: (Small, Urgency)?, is_flooded: Bool }

fn need_of(spot: Spot, situations: [Situation]) -> Int {
  inside = Spot.all.sum(it => if it.parent == spot.path { need_of(it, situations) } else { 0 })
  max(inside, if situations[Int(spot)].report is some((count, _)) { count } else { 0 })
}

test "whichever places are flooded, a team is covered if goods can get to it or a team around it" (
  situations: [Situation; 6],
) {
  with_plan(SamplePlan { places: Spot.all.map(it => "{it.path}") }, () => {
    worker = start_worker("--hold 1s")
    for spot in Spot.all {
      Situation { report, is_flooded } = situations[Int(spot)]
      if is_flooded { Peers.refusals[("blanket", spot.path)] = 422 }
      if report is some((count, urgency)) { ask(worker, spot.name, spot.path, count, urgency.name) }
    }

    wait(5s)
    dry = Spot.all.filter(
      it => situations[Int(it)] is Situation { report: some(_), is_flooded: false }
    )
    for spot in Spot.all {
      arrived =
        Peers.shipments.values().sum(it => if is_inside(it.place, spot) { it.accepted } else { 0 })
      expect arrived <= need_of(spot, situations)
      if dry.has(spot) { expect arrived == need_of(spot, situations) }
      if situations[Int(spot)].report is some((count, _))
          and dry.any(it => is_inside(spot.path, it)) {
        expect heard(worker.stdout(), spot.name).last() == "covered {count}"
      }
    }
  })
}

test "a declined need is offered again after 10 minutes, whatever is declined meanwhile" {
  others: List<Text> = ["delta/brook", "delta/cove", "delta/dale"]
  with_plan(SamplePlan { ..north_only, places: others + ["delta/ashford"] }, () => {
    for place in others { Peers.refusals[("water", place)] = 422 }
    Peers.refusals[("blanket", "delta/ashford")] = 422
    worker = start_worker("--hold 0s")
    ask(worker, "red", "delta/ashford", 50, "critical")
    for minute in 1..=12 {
      wait(1m)
      Peers.refusals.swap_remove(("blanket", "delta/ashford"))
      if minute % 4 == 0 {
        type_lines(worker, [line("team {minute}", others[minute / 4 - 1], `"items":{"water":5}`)])
      }

      if minute == 9 { expect orders().is_empty() }
      if minute == 11 {
        expect orders() == ["north: 50/50 critical blanket to delta/ashford"]
      }
    }

    expect heard(worker.stdout(), "red") == ["waiting 0", "covered 50"]
  })
}

// ## Stock that's kept back for a village

fn expect_ashford_covered_by_way_of_delta(worker: HostProcess) {
  expect outcome(worker.stdout(), "red") == "covered 50, 50 from above"
  expect outcome(worker.stdout(), "blue") == "partial 50, 0 from above"
}

test "a cut-off village gets the last blankets, however the plan lists the warehouses" {
  with_plan(SamplePlan { warehouses: each(["north", "south"], ["south", "north"]) }, () => {
    set_stock([("north", 50), ("south", 0)])
    worker = start_worker("--hold 1s", [flood_ashford()])
    wait(10s)
    expect orders(with_goods) == ["north: 50/50 critical blanket to delta"]
    expect_ashford_covered_by_way_of_delta(worker)
  })
}

test "each of several warehouses keeps its blankets for a cut-off village" {
  with_plan(SamplePlan { warehouses: ["north", "south", "east"] }, () => {
    set_stock([("north", 20), ("south", 20), ("east", 10)])
    worker = start_worker("--hold 1s", [flood_ashford()])
    wait(10s)
    expect orders(with_goods) == [
      "east: 10/10 critical blanket to delta",
      "north: 20/50 critical blanket to delta",
      "south: 20/30 critical blanket to delta",
    ]
    expect_ashford_covered_by_way_of_delta(worker)
  })
}

test "blankets are kept for what's left once another warehouse has delivered to the village" {
  with_plan(() => {
    Peers.has_boats.add("south")
    set_stock([("north", 30), ("south", 20)])
    worker = start_worker("--hold 1s", [flood_ashford()])
    wait(10s)
    expect orders(with_goods) == [
      "north: 30/30 critical blanket to delta",
      "south: 20/50 critical blanket to delta/ashford",
    ]
    expect outcome(worker.stdout(), "red") == "covered 50, 30 from above"
  })
}

test "blankets are kept back while another warehouse is slow to answer about something else" {
  with_plan(() => {
    set_peer("south", :slow(2s))
    tents = line("green", "hill/crag", `"items":{"tent":5}`, "critical")
    set_stock([("north", 50), ("south", 0)])
    worker = start_worker("--hold 1s", [flood_ashford(), tents])
    wait(4500ms)
    expect orders() == ["south: 5/5 critical tent to hill/crag"]

    wait(10s)
    expect orders(with_goods)
      == ["north: 50/50 critical blanket to delta", "south: 5/5 critical tent to hill/crag"]
    expect_ashford_covered_by_way_of_delta(worker)
  })
}

test "nothing is kept back for a warehouse that's paused, down or in doubt, or rejects the order" {
  with_plan(() => {
    set_peer("south", each(:status(429), :status(500), :down, :status(400), :status(413)))
    set_stock([("north", 50), ("south", 0)])
    worker = start_worker("--hold 1s", [flood_ashford()])
    wait(5s)
    expect orders(with_goods) == ["north: 50/70 routine blanket to delta"]
    expect outcome(worker.stdout(), "red") == "waiting 0, 0 from above"
  })
}

test "nothing is kept back for a village that has no team around it" {
  with_plan(() => {
    Peers.refusals[("blanket", "delta/ashford")] = 422
    set_stock([("north", 50), ("south", 0)])
    worker = start_worker("--hold 1s", [
      line("red", "delta/ashford", blankets(50), "critical"),
      line("green", "hill/crag", blankets(50)),
    ])
    wait(5s)
    expect orders(with_goods) == ["north: 50/50 routine blanket to hill/crag"]
    expect outcome(worker.stdout(), "red") == "waiting 0, 0 from above"
  })
}

test "blankets that come in with a repeated 422 are kept for the cut-off village" {
  with_plan(() => {
    Peers.restocks[("north", "delta/ashford")] = Deque.of([0, 50])
    set_stock([("north", 0), ("south", 0)])
    worker = start_worker("--hold 1s", [flood_ashford()])
    wait(10m)
    expect orders(with_goods).is_empty()

    wait(1m)
    expect orders(with_goods) == ["north: 50/50 critical blanket to delta"]
    expect_ashford_covered_by_way_of_delta(worker)
  })
}

test "blankets that come in with another place's 422 are kept for a village whose own has lapsed" {
  with_plan(() => {
    Peers.refusals[("blanket", "hill/crag")] = 422
    Peers.restocks[("north", "hill/crag")] = Deque.of([0, 50])
    crag = line("green", "hill/crag", blankets(50), "critical")
    set_stock([("north", 0), ("south", 0)])
    worker = start_worker("--hold 1s", [crag, flood_ashford()])
    wait(11m)
    expect orders(with_goods) == ["north: 50/50 critical blanket to delta"]
    expect_ashford_covered_by_way_of_delta(worker)
  })
}

test "a routine village can't take a cut-off one's blankets in the turn of a critical district" {
  with_plan(() => {
    Peers.refusals[("blanket", "delta/ashford")] = 422
    set_stock([("north", 50), ("south", 0)])
    worker = start_worker("--hold 1s", [
      line("red", "delta/ashford", blankets(50), "critical"),
      line("blue", "delta", blankets(50), "critical"),
      line("green", "delta/brook", blankets(50)),
    ])
    wait(10s)
    expect orders(with_goods) == ["north: 50/50 critical blanket to delta"]
    expect outcome(worker.stdout(), "red") == "covered 50, 50 from above"
  })
}

// ## Withdrawals

// Sends one batch of lines, and returns what's printed until it has had its full effect.
fn send(worker: HostProcess, lines: [Text]) -> List<Text> {
  printed = worker.stdout().size
  type_lines(worker, lines)
  wait(4s)
  worker.stdout()[printed..].lines().map(it => "{it}")
}

fn restock(count: Int) {
  Peers.stock["north"] = count
  wait(35s)
}

fn refusal(team: Str, id: Str, number: Int, reason: Str) -> Text {
  "\{\"team\":\"{team}\",\"id\":\"{id}\",\"status\":\"refused\",\"line\":{number},"
    + "\"reason\":\"{reason}\"\}"
}

const red_withdrawn = `{"team":"red","id":"1","status":"withdrawn"}`

test "a withdrawal of a request that was never sent is refused" {
  with_plan(() => {
    result = run_command(run_worker, withdrawal("red"))
    expect result.exit_code == 0
    expect result.stdout == refusal("red", "1", 1, "there's no request '1'") + "\n"
  })
}

test "a withdrawn request no longer gives its place a need, an urgency or a turn" {
  with_plan(north_only, () => {
    Peers.stock["north"] = 0
    worker = start_worker("--hold 1s")
    _ = send(worker, [
      line("red", "delta/ashford", blankets(400), "critical"),
      line("blue", "delta/brook", blankets(50)),
      line("green", "delta/ashford", blankets(100)),
    ])
    expect send(worker, [withdrawal("red")]) == [red_withdrawn]
    restock(120)
    expect orders(with_goods) == [
      "north: 50/50 routine blanket to delta/brook",
      "north: 70/100 routine blanket to delta/ashford",
    ]
  })
}

test "a withdrawn request no longer lets its district take goods for a cut-off village" {
  with_plan(north_only, () => {
    Peers.refusals[("blanket", "delta/ashford")] = 422
    Peers.stock["north"] = 0
    worker = start_worker("--hold 1s")
    _ = send(worker, [
      line("red", "delta/ashford", blankets(50)),
      line("green", "delta", blankets(120)),
    ])
    _ = send(worker, [withdrawal("green")])
    restock(1000)
    expect orders(with_goods).is_empty() and heard(worker.stdout(), "red") == ["waiting 0"]
  })
}

test "a withdrawn request's order in doubt still counts for its place, even after a kill" {
  with_plan(north_only, () => {
    set_peer("north", :status(500))
    Peers.stock["north"] = 0
    killed = start_worker("--hold 1s")
    _ = send(killed, [line("red", "delta/ashford", blankets(400))])
    expect send(killed, [withdrawal("red")]) == [red_withdrawn]
    _ = send(killed, [line("blue", "delta/ashford", blankets(300))])
    expect heard(killed.stdout(), "blue") == ["waiting 0"]
    kill(killed)

    change_plan(SamplePlan {})
    worker = start_worker()
    worker.close_input()
    wait(1m)
    expect orders().is_empty() and worker.stdout() == ""

    Peers.stock["north"] = each(400, 100)
    var expected: List<Text> = [
      "north: {Peers.stock["north"]}/400 routine blanket to delta/ashford",
    ]
    if Peers.stock["north"] == 100 {
      expected.push("south: 200/200 routine blanket to delta/ashford")
    }

    set_peer("north", :ok)
    expect worker.wait_for_exit(1m) == 0 and orders() == expected
    expect heard(worker.stdout(), "blue").last() == "covered 300"
  })
}

test "a withdrawal is held like a request, and survives a kill" {
  with_plan(() => {
    expect run_command(run_worker, line("red", "delta", blankets(10))).exit_code == 0
    killed = start_worker("--hold 10m")
    expect send(killed, [withdrawal("red")]).is_empty()
    _ = send(killed, [withdrawal("red")])
    expect heard(killed.stdout(), "red") == ["covered 10"]
    power_loss()
    expect run_command(run_worker) == CommandResult { stdout: "{red_withdrawn}\n" }
  })
}

test "an expired request can be withdrawn, and nothing brings it back" {
  with_plan(() => {
    set_stock([("north", 0), ("south", 0)])
    request = line("red", "delta", blankets(5))
    expect heard(run_command("{run_worker} --retry 10m", request).stdout, "red").last()
      == "expired 0"
    expect run_command(run_worker, withdrawal("red")).stdout == "{red_withdrawn}\n"

    Peers.stock["north"] = 100
    change_plan(SamplePlan { length: 1h })
    expect run_command(run_worker, request).stdout == "{red_withdrawn}\n"
    reason = "an earlier request has this id, and that one no longer stands"
    expect run_command(run_worker, line("red", "delta", blankets(6))).stdout
      == "{refusal("red", "1", 1, reason)}\n{red_withdrawn}\n"
    expect orders(with_goods).is_empty()
  })
}

// ## Corrections

fn from_red(count: Int, place: Str = "delta/ashford") -> Text {
  line("red", place, blankets(count), "critical")
}

const red_replaced = `{"team":"red","id":"1","status":"replaced","by":"2"}`

const red_covered = `{"team":"red","id":"2","status":"covered",`
  + `"items":{"blanket":{"requested":400,"accepted":400,"from_above":0}}}`

test "a line that names no request is refused after the usual checks, and isn't remembered" {
  with_plan(() => {
    cases: List<(Text, Text, Text)> = [
      (withdrawal("red"), "1", "there's no request '1'"),
      (correction(from_red(400)), "2", "there's no request '1'"),
      (withdrawal("red", "2"), "2", "there's no request '2'"),
      (correction(from_red(400), "1"), "1", "there's no request '1'"),
      (from_red(400, "ashford"), "1", "unknown place 'ashford'"),
      (correction(from_red(400)), "2", "there's no request '1'"),
      (withdrawal("red"), "1", "there's no request '1'"),
      (correction(from_red(400, "ashford")), "2", "unknown place 'ashford'"),
      (correction(from_red(0)), "2", "it asks for nothing"),
    ]
    var stdout = ""
    for at, (_, id, reason) in cases { stdout.add("{refusal("red", id, at + 1, reason)}\n") }
    for _ in 0..2 {
      result = run_command(run_worker, cases.map(it => it.0).join("\n"))
      expect result.exit_code == 0 and result.stdout == stdout
    }
  })
}

fn catch_mistake_within_hold() {
  blue = line("blue", "delta/brook", blankets(300), "critical")
  worker = start_worker("--hold 1s")
  _ = send(worker, [from_red(4000), correction(from_red(400)), blue])
  worker.close_input()
  expect worker.wait_for_exit(5s) == 0
  expect worker.stdout().contains(red_replaced) and worker.stdout().contains(red_covered)
  expect heard(worker.stdout(), "blue").last() == "covered 300"
}

test "a mistake that's caught within the hold is never ordered for" {
  with_plan(north_only, () => {
    catch_mistake_within_hold()
    expect Peers.shipments.values().map(it => "{it.ordered} {it.place}")
      == ["400 delta/ashford", "300 delta/brook"]
  })
}

test "after a restart, repeats get their status, and only a standing request can be changed" {
  with_plan(north_only, () => {
    catch_mistake_within_hold()
    worker = start_worker("--hold 1s")
    withdrawn = `{"team":"red","id":"2","status":"withdrawn"}`
    exchanges: List<(Text, Text)> = [
      (from_red(4000), red_replaced),
      (correction(from_red(400)), red_covered),
      (withdrawal("red"), refusal("red", "1", 3, "request '1' no longer stands")),
      (correction(from_red(5), "3"), refusal("red", "3", 4, "request '1' no longer stands")),
      (withdrawal("blue", "2"), refusal("blue", "2", 5, "there's no request '2'")),
      (correction(from_red(5, "moor"), "3", "2"), refusal("red", "3", 6, "unknown place 'moor'")),
      (withdrawal("red", "2"), withdrawn),
      (withdrawal("red", "2"), withdrawn),
      (correction(from_red(400)), withdrawn),
      (from_red(4000), red_replaced),
    ]
    for (sent, expected) in exchanges { expect send(worker, [sent]) == [expected] }
    expect Peers.shipments.size == 2
  })
}

test "a village's surplus meets its later needs and its district's, but not its neighbor's" {
  with_plan(north_only, () => {
    district = each(1500, 900)
    worker = start_worker("--hold 1s")
    _ = send(worker, [
      from_red(4000),
      line("blue", "delta/brook", blankets(300)),
      line("green", "delta", blankets(district)),
    ])
    expect send(worker, [correction(from_red(400))]).sorted() == [red_replaced, red_covered]
    restock(10_000)
    _ = send(worker, [line("gold", "delta/ashford", blankets(900))])

    var expected: List<Text> = [
      "north: 1000/4000 critical blanket to delta/ashford",
      "north: 300/300 routine blanket to delta/brook",
    ]
    if district == 1500 { expected.push("north: 200/200 routine blanket to delta") }
    expect orders(with_goods) == expected
    expect heard(worker.stdout(), "blue").last() == "covered 300"
    expect heard(worker.stdout(), "green").last() == "covered {district}"
    expect district == 1500 or heard(worker.stdout(), "green") == ["waiting 0", "covered 900"]
    expect heard(worker.stdout(), "gold") == ["covered 900"]
  })
}

test "a correction keeps its turn, unless it's for another place" {
  with_plan(north_only, () => {
    (place, expected) = each(
      ("delta/ashford", "north: 350/350 critical blanket to delta/ashford"),
      (
        "hill/crag",
        "north: 300/300 critical blanket to delta/brook, north: 50/350 critical blanket to hill/crag",
      ),
    )
    Peers.stock["north"] = 0
    worker = start_worker("--hold 1s")
    _ = send(worker, [from_red(400), line("blue", "delta/brook", blankets(300), "critical")])
    _ = send(worker, [correction(from_red(350, place))])
    restock(350)
    expect orders(with_goods).join(", ") == expected
  })
}

test "a cut-off village's mistaken goods are shared out again" {
  with_plan(north_only, () => {
    Peers.refusals[("blanket", "delta/ashford")] = 422
    worker = start_worker("--hold 1s")
    _ = send(worker, [
      from_red(4000),
      line("blue", "delta/brook", blankets(300)),
      line("green", "delta", blankets(100)),
    ])
    _ = send(worker, [correction(from_red(400))])
    restock(1000)
    expect orders(with_goods) == ["north: 1000/4000 critical blanket to delta"]
    expect worker.stdout().contains(red_covered.replace(`"from_above":0`, `"from_above":400`))
    expect outcome(worker.stdout(), "blue") == "covered 300, 300 from above"
    expect heard(worker.stdout(), "green") == ["waiting 0", "covered 100"]
  })
}

test "a district keeps what it was promised of the goods that its village frees" {
  with_plan(SamplePlan { ..north_only, places: ["p/d/a", "p/e"] }, () => {
    Peers.stock["north"] = 200
    worker = start_worker("--hold 1s")
    _ = send(worker, [line("gold", "p", blankets(200))])
    _ = send(worker, [line("red", "p/d/a", blankets(200)), line("green", "p/d", blankets(80))])
    _ = send(worker, [line("blue", "p/e", blankets(150), "critical")])
    _ = send(worker, [withdrawal("red")])
    expect outcome(worker.stdout(), "blue") == "partial 120, 120 from above"

    again = send(worker, [line("gold", "p", blankets(200)), line("green", "p/d", blankets(80))])
      .join("\n")
    expect outcome(again, "gold") == "covered 200, 0 from above"
    expect outcome(again, "green") == "covered 80, 80 from above"
    restock(1000)
    expect Peers.shipments.values().last()?.ordered == 30
    expect orders(with_goods)
      == ["north: 200/200 routine blanket to p", "north: 30/30 critical blanket to p/e"]
  })
}

test "whatever fails, just the last of a chain of corrections is shipped" {
  with_plan(north_only, () => {
    Peers.stock["north"] = 0
    killed = start_worker("--hold 1s")
    _ = send(killed, [from_red(4000), line("blue", "hill/crag", blankets(9))])
    kill(killed)

    changes = [
      correction(from_red(400)),
      withdrawal("blue"),
      correction(line("red", "delta/brook", `"items":{"tent":40}`), "3", "2"),
    ].join("\n")
    first = simulate(() => run_command(run_worker, changes))
    second = run_command(run_worker, changes)
    expect second.exit_code == 0 and (first.stdout + second.stdout).contains(red_replaced)
    expect second.stdout.contains(`{"team":"red","id":"2","status":"replaced","by":"3"}`)
    expect heard(second.stdout, "blue").last() == "withdrawn"

    Peers.stock["north"] = 1000
    expect run_command(run_worker).exit_code == 0
    expect orders(with_goods) == ["north: 40/40 routine tent to delta/brook"]
  })
}

// ## Goods from above, once a need has gone

// Sends routine reports, each once the one before has had its full effect.
fn report_in_turn(worker: HostProcess, reports: [(Str, Str, Int)]) {
  for (team, place, count) in reports { _ = send(worker, [line(team, place, blankets(count))]) }
}

fn red_corrects_to(count: Int) -> Text { correction(line("red", "delta/ashford", blankets(count))) }

fn expect_brook_to_get_its_own(worker: HostProcess) {
  report_in_turn(worker, [("blue", "delta/brook", 50)])
  expect orders(with_goods) == [
    "north: 50/50 routine blanket to delta",
    "north: 50/50 routine blanket to delta/ashford",
    "north: 50/50 routine blanket to delta/brook",
  ]
  expect outcome(worker.stdout(), "blue") == "covered 50, 0 from above"
  worker.close_input()
  expect worker.wait_for_exit(5s) == 0
}

test "a village keeps the district's goods that it was told of, even once it has a surplus" {
  with_plan(north_only, () => {
    worker = start_worker("--hold 1s --retry 1s")
    report_in_turn(worker, [
      ("green", "delta", 50),
      ("gold", "delta/ashford", 50),
      ("red", "delta/ashford", 100),
    ])
    _ = send(worker, [each(withdrawal("red"), red_corrects_to(30))])
    expect outcome(worker.stdout(), "gold") == "covered 50, 50 from above"
    if each(false, true) {
      kill(worker)
      expect_brook_to_get_its_own(start_worker("--hold 1s --retry 1s"))
    } else {
      expect_brook_to_get_its_own(worker)
    }
  })
}

test "a village keeps the district's goods if its surplus comes from an order that was in doubt" {
  with_plan(north_only, () => {
    worker = start_worker("--hold 1s --retry 1s")
    report_in_turn(worker, [("green", "delta", 50)])
    set_peer("north", :status(500))
    report_in_turn(worker, [("red", "delta/ashford", 100)])
    if each(false, true) {
      report_in_turn(worker, [("gold", "delta/ashford", 50)])
      _ = send(worker, [withdrawal("red")])
    } else {
      _ = send(worker, [red_corrects_to(50)])
    }

    set_peer("north", :ok)
    wait(4s)
    expect_brook_to_get_its_own(worker)
  })
}

test "only the goods from above that are beyond a place's largest standing request are freed" {
  with_plan(north_only, () => {
    worker = start_worker("--hold 1s --retry 1s")
    report_in_turn(worker, [
      ("green", "delta", 80),
      ("gold", "delta/ashford", 30),
      ("red", "delta/ashford", 100),
    ])
    _ = send(worker, [withdrawal("red")])
    report_in_turn(worker, [("blue", "delta/brook", 60)])
    expect orders(with_goods) == [
      "north: 80/80 routine blanket to delta",
      "north: 20/20 routine blanket to delta/ashford",
      "north: 10/10 routine blanket to delta/brook",
    ]
    expect outcome(worker.stdout(), "blue") == "covered 60, 50 from above"

    // A new notice counts what was delivered to the village first.
    report_in_turn(worker, [("gold", "delta/ashford", 30)])
    expect outcome(worker.stdout(), "gold") == "covered 30, 10 from above"
  })
}

test "a district keeps the province's goods, however much was delivered inside it" {
  with_plan(SamplePlan { ..north_only, places: ["p/d/a", "p/e"] }, () => {
    worker = start_worker("--hold 1s --retry 1s")
    report_in_turn(worker, [("green", "p", 50), ("gold", "p/d", 50), ("red", "p/d/a", 100)])
    _ = send(worker, [withdrawal("red")])
    report_in_turn(worker, [("blue", "p/e", 50)])
    expect orders(with_goods) == [
      "north: 50/50 routine blanket to p",
      "north: 50/50 routine blanket to p/d/a",
      "north: 50/50 routine blanket to p/e",
    ]
    expect outcome(worker.stdout(), "blue") == "covered 50, 0 from above"
  })
}

test "a request that's still being held keeps the goods from above that it was told of" {
  with_plan(SamplePlan { ..north_only, places: ["p/d/a", "p/e"] }, () => {
    worker = start_worker("--hold 3s --retry 1s")
    report_in_turn(worker, [("green", "p", 50), ("gold", "p/d/a", 50)])

    // Another 50 for the village go by way of p/d, and are in doubt when their need goes.
    for place in ["p/d/a", "p"] { Peers.refusals[("blanket", place)] = 422 }
    report_in_turn(worker, [("red", "p/d/a", 100)])
    set_peer("north", :status(500))
    report_in_turn(worker, [("teal", "p/d", 1)])
    _ = send(worker, [withdrawal("red"), withdrawal("teal")])

    ask(worker, "pink", "p/d", 50)
    wait(1200ms)
    expect outcome(worker.stdout(), "pink") == "covered 50, 50 from above"
    is_withdrawn = each(false, true)
    if is_withdrawn { type_lines(worker, [withdrawal("pink")]) }
    set_peer("north", :ok)
    wait(1500ms)
    expect orders(with_goods)
      == ["north: 50/50 routine blanket to p", "north: 50/50 routine blanket to p/d"]

    wait(2s)
    report_in_turn(worker, [("blue", "p/e", 50)])
    wait(2s)
    expect outcome(worker.stdout(), "blue")
      == "covered 50, {if is_withdrawn { 50 } else { 0 }} from above"
  })
}

// ## Order limits

const north_limited_to_100 = SamplePlan { ..north_only, order_limits: `{"north":100}` }

test "order limits may be empty, or anything from 1 to 10^12" {
  with_plan(SamplePlan { order_limits: each(`{}`, `{"north": 1, "south": 1000000000000}`) }, () => {
    result = run_command(run_worker, withdrawal("red"))
    expect result.exit_code == 0
    expect result.stdout == refusal("red", "1", 1, "there's no request '1'") + "\n"
    expect run_command(run_worker) == CommandResult {}
  })
}

fn expect_bad_plan(reason: Str) {
  before = paths_on_disk()
  expect run_command(run_worker, from_red(5))
    == CommandResult { exit_code: 2, stderr: "relief: bad plan: {reason}\n" }
  expect paths_on_disk() == before
}

test "a limit that isn't a whole number from 1 to 10^12 is a bad plan that names its warehouse" {
  with_plan(() => {
    name = each("south", "St. Anne's quay")
    limit = each(
      "0",
      "-1",
      "1000000000001",
      "99999999999999999999",
      "2.5",
      "100.0",
      "1e2",
      `"100"`,
      "null",
      "true",
      "[100]",
      `{"blanket":100}`,
    )
    change_plan(SamplePlan {
      warehouses: ["north", name],
      urls: Map.of_pairs([(name, peer_address("south"))]),
      order_limits: "\{\"north\":100,\"{name}\":{limit}\}",
    })

    expect_bad_plan("the order limit for '{name}' has to be a whole number from 1 to 10^12")
  })
}

test "a limit for a warehouse that isn't in the plan is a bad plan" {
  with_plan(SamplePlan { order_limits: `{"north":100,"harbor":100}` }, () => {
    expect_bad_plan("there's an order limit for an unknown warehouse, 'harbor'")
  })
}

test "a critical need that's too large for the boat is split, and all of it goes first" {
  with_plan(north_limited_to_100, () => {
    Peers.capacity["north"] = 100
    worker = start_worker("--retry 10m")
    ask(worker, "blue", "delta/brook", 80)
    ask(worker, "red", "delta/ashford", 250, "critical")
    worker.close_input()
    expect worker.wait_for_exit(5s) == 0
    expect orders() == [
      "north: 100/100 critical blanket to delta/ashford",
      "north: 100/100 critical blanket to delta/ashford",
      "north: 50/50 critical blanket to delta/ashford",
      "north: 80/80 routine blanket to delta/brook",
    ]
    expect heard(worker.stdout(), "red").last() == "covered 250"
    expect heard(worker.stdout(), "blue").last() == "covered 80"
  })
}

test "a district's remainder is split by an order limit" {
  with_plan(north_limited_to_100, () => {
    Peers.capacity["north"] = 100
    requests = [line("red", "delta/ashford", blankets(50)), line("green", "delta", blankets(250))]
    result = run_command(run_worker, requests.join("\n"))
    expect orders() == [
      "north: 50/50 routine blanket to delta/ashford",
      "north: 100/100 routine blanket to delta",
      "north: 100/100 routine blanket to delta",
    ]
    expect heard(result.stdout, "red").last() == "covered 50"
    expect heard(result.stdout, "green").last() == "covered 250"
  })
}

test "a warehouse is only short once it accepts less than it was asked for" {
  with_plan(north_limited_to_100, () => {
    Peers.capacity["north"] = 100
    Peers.stock["north"] = 130
    worker = start_worker("--hold 1s")
    _ = send(worker, [line("red", "delta/ashford", blankets(250))])
    expect heard(worker.stdout(), "red").last() == "partial 130"

    Peers.stock["north"] = 1000
    wait(25s)
    expect Peers.shipments.size == 2
    wait(5s)
    expect Peers.shipments.values().map(it => (it.accepted, it.ordered))
      == [(100, 100), (30, 100), (100, 100), (20, 20)]
    expect heard(worker.stdout(), "red").last() == "covered 250"
  })
}

test "a warehouse with no limit takes all of the rest of a split need" {
  with_plan(SamplePlan { order_limits: `{"north":100}` }, () => {
    Peers.capacity["north"] = 100
    expect run_command(run_worker, line("red", "delta/ashford", blankets(250))).exit_code == 0
    expect orders() == [
      "north: 100/100 routine blanket to delta/ashford",
      "south: 150/150 routine blanket to delta/ashford",
    ]
  })
}

test "each part of a cut-off village's need keeps its urgency, and counts for the village" {
  with_plan(north_limited_to_100, () => {
    Peers.capacity["north"] = 100
    Peers.refusals[("blanket", "delta/ashford")] = 422
    result = run_command(run_worker, "{from_red(150)}\n{line("green", "delta", blankets(150))}")
    expect orders()
      == ["north: 100/100 critical blanket to delta", "north: 50/50 critical blanket to delta"]
    expect outcome(result.stdout, "red") == "covered 150, 150 from above"
    expect outcome(result.stdout, "green") == "covered 150, 0 from above"
  })
}

test "a limit can be added, raised, lowered and removed, by restarting on the same folder" {
  with_plan(north_only, () => {
    Peers.capacity["north"] = 100
    first = start_worker("--hold 1s")
    _ = send(first, [from_red(1000)])
    expect orders().is_empty()
    kill(first)

    Peers.capacity.clear()
    for (limits, stock) in [(`{"north":100}`, 150), (`{"north":300}`, 400), (`{"north":20}`, 30)] {
      change_plan(SamplePlan { ..north_only, order_limits: limits })
      Peers.stock["north"] = stock
      worker = start_worker()
      wait(4s)
      kill(worker)
    }

    change_plan(SamplePlan { ..north_only, order_limits: `{}` })
    Peers.stock["north"] = 1000
    expect heard(run_command(run_worker).stdout, "red").last() == "covered 1000"
    expect Peers.shipments.values().map(it => (it.accepted, it.ordered))
      == [(100, 100), (50, 100), (300, 300), (100, 300), (20, 20), (10, 20), (420, 420)]
  })
}

test "an order in doubt is repeated unchanged under a lower limit, and only the rest is split" {
  with_plan(north_only, () => {
    set_peer("north", :status(500))
    killed = start_worker("--hold 1s")
    _ = send(killed, [from_red(250, "delta")])
    kill(killed)

    change_plan(north_limited_to_100)
    set_peer("north", :ok)
    Peers.stock["north"] = 30
    worker = start_worker()
    wait(4s)
    restock(1000)
    expect heard(worker.stdout(), "red") == ["partial 30", "covered 250"]
    expect Peers.shipments.values().map(it => (it.accepted, it.ordered))
      == [(30, 250), (100, 100), (100, 100), (20, 20)]
  })
}

test "a correction applies to the rest of a split need" {
  with_plan(north_limited_to_100, () => {
    Peers.capacity["north"] = 100
    set_peer("north", :slow(5s))
    worker = start_worker("--hold 1s")
    _ = send(worker, [from_red(4000)])
    type_lines(worker, [correction(from_red(130))])
    worker.close_input()
    expect worker.wait_for_exit(1m) == 0
    expect Peers.shipments.values().map(it => it.ordered) == [100, 30]
  })
}

test "whatever fails, and whatever the limit becomes, a split need is shipped just once" {
  with_plan(north_limited_to_100, () => {
    Peers.capacity["north"] = 100
    requests = "{line("blue", "delta/brook", blankets(80))}\n{from_red(250)}"
    _ = simulate(() => run_command(run_worker, requests))
    change_plan(SamplePlan { ..north_only, order_limits: `{"north":60}` })
    result = run_command(run_worker, requests)
    expect result.exit_code == 0 and heard(result.stdout, "red").last() == "covered 250"
    expect shipped("blanket", "delta/ashford") == 250 and shipped("blanket", "delta/brook") == 80
  })
}

// ## A slow warehouse that lacks many items

fn lacked_items() -> List<Text> { List.filled_by(8, at => "item{at + 1}") }

fn shortage_plan() -> SamplePlan {
  places = List.filled_by(20, at => "fen/{at}") + north_only.places
  SamplePlan { ..north_only, places, items: lacked_items() + ["blanket"] }
}

// North takes 5 s over each answer, and has none of item1 to item8. Returns red's critical request
// for them.
fn slow_north_lacks_8_items() -> Text {
  for item in lacked_items() { _ = Peers.lacking.get_or_insert(item, 1000) }
  set_peer("north", :slow(5s))
  wanted = json.encode(Map.of(lacked_items(), item => (item, 10)))
  line("red", "delta/ashford", "\"items\":{wanted}", "critical")
}

fn from_blue(urgency: Str = "critical") -> Text {
  line("blue", "delta/brook", blankets(40), urgency)
}

test "a slow warehouse is asked for what it has, and for each item that it lacks" {
  with_plan(shortage_plan(), () => {
    worker =
      start_worker(requests: [slow_north_lacks_8_items(), from_blue(each("critical", "routine"))])
    asked = answers_to_first(20, within: 110s)
    expect asked.size == 20 and asked.has(("blanket", 40)) and asked.has(("item8", 0))
    expect heard(worker.stdout(), "blue").last() == "covered 40"
  })
}

test "a slow warehouse is asked again for an item that it lacked and has since got" {
  with_plan(shortage_plan(), () => {
    Peers.lacking["item8"] = 1
    _ = start_worker(requests: [slow_north_lacks_8_items(), from_blue()])
    asked = answers_to_first(40, within: 210s)
    expect asked.size == 40
    first = asked.find(("item8", 0)) else panic("it's asked for item8")
    expect asked[first + 1..].first_items(20).has(("item8", 10))
  })
}

test "the items that a slow warehouse lacks don't all come between one routine need and the next" {
  with_plan(shortage_plan(), () => {
    villages = List.filled_by(20, at => line("{at}", "fen/{at}", blankets(40)))
    worker = start_worker(requests: [slow_north_lacks_8_items()] + villages)
    asked = answers_to_first(100, within: 510s)
    expect asked.size == 100 and asked.count(it => it == ("blanket", 40)) == 20
    for at in 0..20 { expect heard(worker.stdout(), "{at}").last() == "covered 40" }
  })
}

test "a slow warehouse that lacks many items gives its last blankets to the most urgent need" {
  with_plan(shortage_plan(), () => {
    Peers.stock["north"] = 40
    _ = start_worker(requests: [
      slow_north_lacks_8_items(),
      line("gold", "hill/crag", blankets(40)),
      from_blue(),
    ])
    wait(4m)
    expect orders(with_goods) == ["north: 40/40 critical blanket to delta/brook"]
  })
}

// ## A busy warehouse

fn hill_villages() -> List<Text> { List.filled_by(25, at => "hill/{at}") }

fn hour_plan() -> SamplePlan {
  items: List<Text> = ["blanket", "rice", "soap", "insulin"]
  SamplePlan { ..north_only, places: hill_villages() + north_only.places, items, length: 1h }
}

fn critical_rice() -> Text {
  line("red", "delta/ashford", `"items":{"rice":10}`, "critical")
}

test "a warehouse that takes one call a second ships what it has, and is asked again for the rest" {
  with_plan(hour_plan(), () => {
    Peers.rate_limit = :one_a_second
    if each(false, true) {
      Peers.when_busy = FakeResponse { status: 503, headers: [("retry-after", "1")] }
    }

    Peers.lacking["rice"] = 1000
    worker = start_worker(requests: [critical_rice(), from_blue("routine")])
    expect answers_to_first(6, within: 186s).first_items(3)
      == [("rice", 0), ("blanket", 40), ("rice", 0)]
    expect heard(worker.stdout(), "blue").last() == "covered 40"
  })
}

test "a warehouse that's too busy for two calls in three ships what it has" {
  with_plan(hour_plan(), () => {
    Peers.rate_limit = :one_in(3)
    Peers.lacking["rice"] = 1000
    _ = start_worker(requests: [critical_rice(), from_blue("routine")])
    expect answers_to_first(10, within: 310s).has(("blanket", 40))
  })
}

test "a busy warehouse ships an item that it lacked and has since got" {
  with_plan(hour_plan(), () => {
    Peers.rate_limit = :one_a_second
    Peers.lacking = Map.of_pairs([("rice", 1000), ("soap", 1)])
    soap = line("gold", "delta/brook", `"items":{"soap":10}`, "critical")
    _ = start_worker(requests: [critical_rice(), soap])
    expect answers_to_first(12, within: 372s).has(("soap", 10))
  })
}

test "a busy warehouse ships what it has, however many villages it declines" {
  with_plan(hour_plan(), () => {
    Peers.rate_limit = :one_a_second
    for village in hill_villages() { Peers.refusals[("blanket", village)] = 422 }
    hill = hill_villages().map(village => line(village, village, blankets(5), "critical"))
    worker = start_worker(requests: hill + [from_blue("routine")])
    wait(20m)
    expect heard(worker.stdout(), "blue").last() == "covered 40"
  })
}

test "a more urgent need that's merged while a busy warehouse is left alone gets its stock" {
  with_plan(hour_plan(), () => {
    Peers.rate_limit = :one_a_second
    Peers.lacking["rice"] = 1000
    Peers.stock["north"] = 40
    worker = start_worker(requests: [critical_rice(), from_blue("routine")])
    wait(10s)
    expect Peers.calls.size == 2
    ask(worker, "gold", "hill/crag", 40, "critical")
    wait(4m)
    expect orders(with_goods) == ["north: 40/40 critical blanket to hill/crag"]
  })
}

// ## An order that always gets a 404

test "a routine item's 404 doesn't keep a critical one from shipping, if both were lacked" {
  with_plan(hour_plan(), () => {
    Peers.stock["north"] = 0
    worker = start_worker(requests: [
      line("red", "delta/ashford", `"items":{"rice":5}`),
      line("blue", "delta/brook", `"items":{"insulin":5}`, "critical"),
    ])
    wait(10s)
    expect orders()
      == ["north: 0/5 critical insulin to delta/brook", "north: 0/5 routine rice to delta/ashford"]

    Peers.refusals[("rice", "delta/ashford")] = 404
    Peers.restocks[("north", "delta/ashford")] = Deque.of([1000])
    expect answers_to_first(10, within: 310s).has(("insulin", 5))
    expect heard(worker.stdout(), "blue").last() == "covered"
  })
}

test "a routine item's 404 doesn't keep a critical one from shipping, if just that one was lacked" {
  with_plan(hour_plan(), () => {
    Peers.refusals[("blanket", "delta/brook")] = 404
    Peers.lacking["rice"] = 1
    _ = start_worker(requests: [critical_rice(), from_blue("routine")])
    expect answers_to_first(6, within: 186s) == [("rice", 0), ("rice", 10)]
  })
}

test "a routine item's 404 doesn't keep a critical one from shipping, if it was declined twice" {
  with_plan(hour_plan(), () => {
    Peers.refusals[("blanket", "delta/brook")] = 404
    Peers.refusals[("rice", "delta/ashford")] = 422
    worker = start_worker(requests: [critical_rice(), from_blue("routine")])
    wait(15m)
    expect worker.stderr().count("answered 422") == 2

    Peers.refusals.swap_remove(("rice", "delta/ashford"))
    wait(10m)
    expect orders() == ["north: 10/10 critical rice to delta/ashford"]
  })
}

// ## Warehouses whose pauses end together

test "a busy warehouse ships what it has, even if the one before it in the plan is down" {
  with_plan(SamplePlan { ..hour_plan(), warehouses: ["south", "north"] }, () => {
    set_peer("south", :down)
    Peers.rate_limit = :one_a_second
    Peers.lacking["rice"] = 1000
    rice = line("red", "delta/ashford", `"items":{"rice":10}`)
    _ = start_worker(requests: [rice, from_blue()])
    wait(4m)
    expect orders(with_goods) == ["north: 40/40 critical blanket to delta/brook"]
  })
}

type Trouble = down | busy | not_found | empty

fn make_useless(name: Str, trouble: Trouble) {
  match trouble {
    :down => set_peer(name, :down)
    :busy => set_peer(name, :status(429))
    :not_found => set_peer(name, :status(404))
    :empty => Peers.stock[name] = 0
  }
}

test "whatever pauses it, and whatever ails the others, a warehouse gets to ship a critical need" {
  var names: List<Text> = ["south", "east"]
  names.insert(each(0..3), "north")
  with_plan(SamplePlan { ..hour_plan(), warehouses: names }, () => {
    Peers.lacking["rice"] = 1000
    if each(false, true) {
      Peers.rate_limit = :one_a_second
    } else {
      Peers.refusals[("rice", "delta/ashford")] = 404
    }

    rice = line("red", "delta/ashford", `"items":{"rice":10}`)
    _ = start_worker(requests: [rice, from_blue()])
    for name in ["south", "east"] { make_useless(name, each(Trouble.all)) }
    wait(2m)
    expect orders(with_goods) == ["north: 40/40 critical blanket to delta/brook"]
  })
}

// ## The operator

// Leaves an order for 100 blankets in doubt at north, and returns its id as the log gives it.
fn strand_an_order() -> Text {
  set_peer("north", :stall)
  worker = start_worker()
  ask(worker, "red", "delta/brook", 100)
  wait(1m)
  worker.signal(:term)
  expect worker.wait_for_exit(1s) == 143

  last_line = copy (worker.stderr().lines().last() else panic("the order is logged"))
  expect last_line.ends_with("to north, of 100 blanket for delta/brook, is in doubt")
  last_line.words().get(1) else panic("the id is the second word")
}

test "the operator resolves an order whose warehouse is gone, and the rest is ordered elsewhere" {
  with_plan(() => {
    id = strand_an_order()
    urls: Map<Text, Text> = Map.of_pairs([("west", peer_address("north"))])
    change_plan(SamplePlan { warehouses: ["west", "south"], urls })
    set_peer("north", :down)
    expect run_command(run_worker) == CommandResult {
      exit_code: 2,
      stderr: "relief: bad plan: the warehouse 'north' has yet to answer order {id}\n",
    }

    expect run_command("resolve {id} 101 --data data").exit_code == 1
    expect run_command("resolve {id} 60 --data data") == CommandResult {}
    expect run_command("resolve {id} 60 --data data") == CommandResult {
      exit_code: 1,
      stderr: "relief: no order with that id is waiting for an answer\n",
    }

    expect heard(run_command(run_worker).stdout, "red") == ["partial 60", "covered 100"]
    expect orders() == ["south: 40/40 routine blanket to delta/brook"]
  })
}

fn paths_on_disk() -> List<Text> {
  main_host().edit_disk(disk => (disk.files.keys() + disk.folders.keys()).sorted())
}

test "resolving in a mistyped folder says that there's no journal, and creates nothing" {
  with_plan(() => {
    before = paths_on_disk()
    for _ in 0..2 {
      expect run_command("resolve x-1 5 --data dta")
        == CommandResult { exit_code: 1, stderr: "relief: there's no journal in dta\n" }
    }

    expect paths_on_disk() == before
  })
}

test "resolve only speaks for a journal that a worker made, and leaves any other path alone" {
  with_plan(() => {
    write_file("papers/roads.txt", "The bridge at Ashford is out.\n")
    main_host().edit_disk(disk => { disk.folders["empty"] = true })
    expect run_command("run --plan plan.json --data flood/data").exit_code == 0
    expect run_command("resolve x-1 5 --data flood/data").stderr.contains("no order")

    before = paths_on_disk()
    path = each("papers", "empty", "flood", "flood/data/data", "new/data", "plan.json")
    expect run_command("resolve x-1 5 --data {path}")
      == CommandResult { exit_code: 1, stderr: "relief: there's no journal in {path}\n" }
    expect paths_on_disk() == before
  })
}

test "a place or an item can't be renamed until its period has ended" {
  with_plan(() => {
    expect run_command(run_worker, line("red", "delta/brook", blankets(5))).exit_code == 0
    (name, renamed) = each(
      ("brook", SamplePlan { places: ["delta/ashford", "delta/other"] }),
      ("blanket", SamplePlan { items: ["other", "water"] }),
    )
    change_plan(renamed)
    refused = run_command(run_worker)
    expect refused.exit_code == 2 and refused.stderr.ends_with("{name}' is still in use\n")
    wait(20m)
    expect run_command(run_worker) == CommandResult {}
  })
}

test "a period that's extended takes up its expired requests again" {
  with_plan(() => {
    set_stock([("north", 0), ("south", 0)])
    first = run_command("{run_worker} --retry 10m", line("red", "delta", blankets(5)))
    expect heard(first.stdout, "red") == ["waiting 0", "expired 0"]
    Peers.stock["north"] = 5
    change_plan(SamplePlan { length: 1h })
    expect heard(run_command(run_worker).stdout, "red") == ["waiting 0", "covered 5"]
  })
}

test "a bad plan is refused before anything is done" {
  with_plan(() => {
    text = each(
      SamplePlan { urls: Map.of_pairs([("north", "ftp://127.0.0.1/north")]) }.json(),
      SamplePlan { places: ["delta/ashford", "delta//brook"] }.json(),
      SamplePlan { kits: family_kit() }.json().replace(`"kits"`, `"kit"`),  // a misspelled field
    )
    write_file("plan.json", text)
    result = run_command(run_worker, line("red", "delta", blankets(5)))
    expect result.exit_code == 2 and result.stderr.starts_with("relief: bad plan: ")
    expect result.stdout == "" and orders().is_empty()
  })
}

test "a plan whose kit has an unknown item is refused" {
  with_plan(SamplePlan { kits: family_kit([("blanket", 2), ("soap", 1)]) }, () => {
    result = run_command(run_worker)
    expect result.exit_code == 2 and result.stdout == "" and result.stderr.contains("soap")
  })
}

test "a plan with no warehouses is refused" {
  with_plan(SamplePlan { warehouses: [] }, () => {
    expect run_command(run_worker)
      == CommandResult { exit_code: 2, stderr: "relief: bad plan: it has no warehouses\n" }
  })
}
