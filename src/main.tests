// These tests run the real main against fake warehouses, on a simulated disk, network and clock.
// The tests in scenarios/ use the same helpers. Each test begins on 2027-03-01 at 09:00 UTC.
import json { Json }
import time
import server/scenarios {
  FakeResponse, HostProcess, PeerRequest, Peers, peer_address, run_command, start_command,
  write_file, wait, main_host,
}
import ./plan { Quantities, Quantity }
import ./samples { blankets, line, withdrawal }

with scenarios

// ## The warehouses

pub data Shipment {
  warehouse: Text,
  place: Text,
  item: Text,
  ordered: Int,
  accepted: Int,
  urgency: Text,
}

pub type RateLimit =
  | unlimited
  | one_a_second
  | one_in(Int)  // It takes the first call, and then one in so many.

// Each warehouse has one stock, from which it supplies any item but tents. Those never run out.
pub shared type Warehouses {
  pub stock: Map<Text, Int> = Map.of_pairs([("north", 1000), ("south", 1000)]),
  pub shipments: Map<Text, Shipment> = Map(),  // by order id
  // the status for an item and a place that's turned down
  pub refusals: Map<(Text, Text), u16> = Map(),
  pub has_boats: Set<Text> = Set(),  // the warehouses that turn nothing down
  // For a warehouse and a place, a stock that it gets with each of its next refusals of that place.
  pub restocks: Map<(Text, Text), Deque<Int>> = Map(),
  pub capacity: Map<Text, Int> = Map(),  // A warehouse answers 413 to an order for more.
  pub lacking: Map<Text, Int> = Map(),   // for each item, how many more orders will find none of it
  // The rest are just north's.
  pub rate_limit: RateLimit = :unlimited,
  pub when_busy: FakeResponse = FakeResponse { status: 429 },
  pub last_taken: Moment = Moment.epoch(),
  pub calls: List<Text> = [],  // the order id of each, whatever the response
}

fn Warehouses.is_too_busy(self, now: Moment) -> Bool {
  match @rate_limit {
    :unlimited => false
    :one_a_second => now < @last_taken + 1s
    :one_in(count) => (@calls.size - 1) % count != 0
  }
}

pub Warehouses is Peers {
  fn respond(edit self, request: PeerRequest) -> FakeResponse {
    ["PUT", "orders", id] = request.route else return FakeResponse { status: 404 }
    if request.peer == "north" {
      @calls.push(id)
      if @is_too_busy(request.at) { return @when_busy }
      @last_taken = request.at
    }

    ordered = request.int_at("quantity")
    (place, item) = (request.text_at("place"), request.text_at("item"))
    if ordered > (@capacity.get(request.peer) else ordered) { return FakeResponse { status: 413 } }
    if not @has_boats.has(request.peer) and @refusals.get((item, place)) is some(status) {
      if edit @restocks.get((request.peer, place)) is some(coming) {
        @stock[request.peer] += coming.pop_front() else 0
      }

      return FakeResponse { status }
    }

    if not @shipments.has(id) {
      var accepted = if item == "tent" { ordered } else { min(ordered, @stock[request.peer]) }
      if edit @lacking.get(item) is some(count) and count > 0 {
        count -= 1
        accepted = 0
      }

      if item != "tent" { @stock[request.peer] -= accepted }
      urgency = request.text_at("urgency")
      @shipments[id] = Shipment { warehouse: request.peer, place, item, ordered, accepted, urgency }
    }

    shipment = @shipments[id]
    expect shipment.warehouse == request.peer
      and shipment.ordered == ordered
      and shipment.place == place
    FakeResponse { body: "\{\"accepted\":{shipment.accepted}\}" }
  }
}

with Peers = Warehouses {}

pub fn set_stock(stock: [(Text, Int)]) {
  for (name, count) in stock { Peers.stock[name] = count }
}

// Gives north this stock, and waits until it has been asked again.
pub fn restock(count: Int) {
  Peers.stock["north"] = count
  wait(35s)
}

// ## The plan

// What to put in plan.json. There's one period, w1.
pub data SamplePlan {
  places: List<Text> = ["delta/ashford", "delta/brook", "hill/crag"],
  items: List<Text> = ["blanket", "water", "tent"],
  kits: Map<Text, Quantities>? = none,
  length: Duration = 20m,  // of the period, from when the test begins
  warehouses: List<Text> = ["north", "south"],
  urls: Map<Text, Text> = Map(),  // for those that aren't at a fake's address
  order_limits: Text? = none,     // in JSON, so that it can be wrong in any way
}

data PlanJson is Json {
  places: List<Text>,
  items: List<Text>,
  kits: Map<Text, Quantities>?,
  periods: Map<Text, Moment>,
  warehouses: Map<Text, Text>,
  order_limits: json.RawJson?,
}

pub fn SamplePlan.json(self) -> Text {
  start = time.parse("2027-03-01T09:00:00Z") else panic("it's a time")
  json.encode(PlanJson {
    places: @places,
    items: @items,
    kits: @kits,
    periods: Map.of_pairs([("w1", start + @length)]),
    warehouses: Map.of(@warehouses, name => (name, @urls.get(name) else peer_address(name))),
    order_limits: @order_limits.map(text => json.RawJson.read_json(text) else panic("it's JSON")),
  })
}

pub const north_only = SamplePlan { warehouses: ["north"] }

pub fn family_kit(
  contents: [(Text, Quantity)] = [("blanket", 2), ("water", 20)],
) -> Map<Text, Quantities> {
  Map.of_pairs([("family", Map.of_pairs(contents))])
}

pub fn with_plan(plan: SamplePlan = SamplePlan {}, story: fn()) {
  scenarios.run(main, autostart: false, files: [("plan.json", plan.json())], story)
}

// The next worker to start takes this up.
pub fn change_plan(plan: SamplePlan) { write_file("plan.json", plan.json()) }

// ## The worker and its input

pub const run_worker = "run --plan plan.json --data data"

// Starts a worker on one batch of requests, and leaves its input open.
pub fn start_worker(options: Str = "", requests: [Text] = []) -> HostProcess {
  worker = start_command("{run_worker} {options}".trim())
  if not requests.is_empty() { type_lines(worker, requests) }
  worker
}

pub fn type_lines(worker: HostProcess, lines: [Text]) { worker.type_text("{lines.join("\n")}\n") }

pub fn ask(worker: HostProcess, team: Str, place: Str, count: Int, urgency: Str = "routine") {
  type_lines(worker, [line(team, place, blankets(count), urgency)])
}

// Sends one batch of lines, and returns what's printed until it has had its full effect.
pub fn send(worker: HostProcess, lines: [Text]) -> List<Text> {
  printed = worker.stdout().size
  type_lines(worker, lines)
  wait(4s)
  worker.stdout()[printed..].lines().map(it => "{it}")
}

pub fn from_red(count: Int, place: Str = "delta/ashford") -> Text {
  line("red", place, blankets(count), "critical")
}

pub fn kill(worker: HostProcess) {
  worker.signal(:kill)
  expect worker.wait_for_exit(1s) is not none
}

// ## What came of it

pub fn any_order(_shipment: Shipment) -> Bool { true }
pub fn with_goods(shipment: Shipment) -> Bool { shipment.accepted > 0 }

// The orders that weren't turned down, with how much of each was accepted. They're sorted by
// warehouse, and each one's are in the order that they came.
pub fn orders(is_wanted: fn(Shipment) -> Bool = any_order) -> List<Text> {
  Peers.shipments.values().filter(is_wanted).sorted_by(it => it.warehouse[..]).map(it => {
    "{it.warehouse}: {it.accepted}/{it.ordered} {it.urgency} {it.item} to {it.place}"
  })
}

// Waits, and then returns the item of each of north's first calls that it gave a quantity for, and
// that quantity.
pub fn answers_to_first(calls: Size, within: Duration) -> List<(Text, Int)> {
  wait(within)
  Peers.calls.first_items(calls).filter_map(id => {
    shipment = try Peers.shipments.get(id)
    (copy shipment.item, shipment.accepted)
  })
}

pub fn shipped(item: Str, place: Str) -> Int {
  Peers.shipments.values()
    .sum(it => if it.item == item and it.place.starts_with(place) { it.accepted } else { 0 })
}

// Returns each status that a team heard, with the number of blankets that it was promised.
pub fn heard(output: Str, team: Str) -> List<Text> {
  output.lines().filter_map(text => {
    notice = json.parse(text) catch e { panic("a notice is JSON: {e}") }
    if notice.at("team").as_text() != team { return none }
    status = try notice.at("status").as_text()
    if notice.at("items").at("blanket").at("accepted").as_int() is some(count) {
      "{status} {count}"
    } else {
      status
    }
  })
}

// Returns the last status that a team heard, and the blankets that it was promised.
pub fn outcome(output: Str, team: Str) -> Text {
  notices = output.lines().map(text => json.parse(text) catch e { panic("a notice is JSON: {e}") })
  last = notices.last_where(it => it.at("team").as_text() == team) else return "nothing"
  share = last.at("items").at("blanket")
  (accepted, from_above) = (share.at("accepted").as_int(), share.at("from_above").as_int())
  "{last.at("status").as_text() else "?"} {accepted else -1}, {from_above else -1} from above"
}

pub fn refusal(team: Str, id: Str, number: Int, reason: Str) -> Text {
  "\{\"team\":\"{team}\",\"id\":\"{id}\",\"status\":\"refused\",\"line\":{number},"
    + "\"reason\":\"{reason}\"\}"
}

pub fn paths_on_disk() -> List<Text> {
  main_host().edit_disk(disk => (disk.files.keys() + disk.folders.keys()).sorted())
}

// ## Everyday use

test "overlapping requests are held, merged and ordered once, and every team hears" {
  with_plan(() => {
    worker = start_worker()
    ask(worker, "red", "delta/ashford", 40)
    wait(2s)
    ask(worker, "blue", "delta/ashford", 50)
    ask(worker, "green", "delta", 120)
    wait(2s)
    expect orders().is_empty()

    wait(5s)
    expect orders()
      == ["north: 50/50 routine blanket to delta/ashford", "south: 70/70 routine blanket to delta"]
    expect heard(worker.stdout(), "red") == ["waiting 0", "covered 40"]
    expect heard(worker.stdout(), "blue") == ["waiting 0", "covered 50"]
    expect heard(worker.stdout(), "green") == ["waiting 0", "covered 120"]
    expect worker.exit_code() is none

    worker.close_input()
    expect worker.wait_for_exit(5s) == 0
    expect worker.stderr()
      == "journal: journal wasn't in data, so a new empty one was created there\n"
  })
}

test "a steady stream of requests doesn't extend the hold, and the next one gets its own" {
  with_plan(() => {
    worker = start_worker()
    for count in 1..=3 {
      expect orders().is_empty()
      ask(worker, "team {count}", "delta", count * 10)
      wait(2s)
    }

    expect orders() == ["north: 30/30 routine blanket to delta"]
    for count in 4..=6 {
      expect Peers.shipments.size == 1
      ask(worker, "team {count}", "delta", count * 11)
      wait(2s)
    }

    expect orders()
      == ["north: 30/30 routine blanket to delta", "north: 36/36 routine blanket to delta"]
  })
}

test "the hold ends with the input, and a request that was being held survives a kill" {
  with_plan(() => {
    killed = start_worker("--hold 10m")
    ask(killed, "red", "delta", 10)
    wait(1m)
    kill(killed)
    expect orders().is_empty()

    worker = start_worker("--hold 10m")
    worker.close_input()
    expect worker.wait_for_exit(5s) == 0 and heard(worker.stdout(), "red") == ["covered 10"]
  })
}

test "a later run subtracts what's already on the way" {
  with_plan(() => {
    expect run_command(run_worker, line("red", "delta", blankets(100))).exit_code == 0
    later = run_command(run_worker, line("blue", "delta/brook", blankets(130)))
    expect orders()
      == ["north: 100/100 routine blanket to delta", "north: 30/30 routine blanket to delta/brook"]
    expect later.stdout.ends_with(`{"requested":130,"accepted":130,"from_above":100}}}` + "\n")
    expect heard(later.stdout, "red").is_empty()
  })
}

test "a partial acceptance returns to the queue, and what's never covered expires" {
  with_plan(() => {
    set_stock([("north", 30), ("south", 0)])
    worker = start_worker()
    ask(worker, "red", "delta/ashford", 100)
    ask(worker, "blue", "delta/brook", 40, "critical")
    wait(10s)
    expect heard(worker.stdout(), "blue") == ["waiting 0", "partial 30"]

    Peers.stock["south"] = 25
    worker.close_input()
    expect worker.wait_for_exit(21m) == 0
    expect heard(worker.stdout(), "blue") == ["waiting 0", "partial 30", "covered 40"]
    expect heard(worker.stdout(), "red") == ["waiting 0", "partial 15", "expired 15"]
  })
}

test "a request that's sent again counts once, and a bad line doesn't stop the others" {
  with_plan(() => {
    request = line("red", "delta", blankets(10))
    input = [request, "oops", "", request, line("red", "delta", blankets(99))].join("\n")
    first = run_command(run_worker, input)
    expect first.exit_code == 0 and first.stdout.contains(`{"status":"refused","line":2,`)
    expect heard(first.stdout, "red") == ["waiting 0", "refused", "covered 10"]
    expect heard(run_command(run_worker, request).stdout, "red") == ["covered 10"]
    expect orders() == ["north: 10/10 routine blanket to delta"]
  })
}

test "a request with an unknown name, or for too much, is refused and isn't remembered" {
  with_plan(SamplePlan { kits: family_kit() }, () => {
    (request, reason) = each(
      (
        line("red", "delta/ashford", `"items":{"blanket":40,"item8":10}`, "critical"),
        "unknown item 'item8'",
      ),
      (
        line("red", "delta/ashford", `"items":{"water":-10}`, "critical"),
        "items.water must be 0 to 1000000000000",
      ),
      (line("red", "delta/ashford", `"kits":{"health":1}`, "critical"), "unknown kit 'health'"),
      (
        line("red", "delta/ashford", `"kits":{"family":1}`, "critical", "w9"),
        "unknown period 'w9'",
      ),
      (
        line(
          "red",
          "delta/ashford",
          `"items":{"water":1},"kits":{"family":50000000000}`,
          "critical",
        ),
        "it asks for more than 1000000000000 of 'water'",
      ),
    )
    result = run_command(run_worker, "{request}\n{withdrawal("red")}")
    expect result.exit_code == 0
    expect result.stdout.lines()
      == [refusal("red", "1", 1, reason), refusal("red", "1", 2, "there's no request '1'")]
  })
}

test "a malformed line is refused to its team, with the reason" {
  with_plan(SamplePlan { ..north_only, kits: family_kit() }, () => {
    twice = line("red", "delta/ashford", `"items":{"blanket":40,"blanket":4}`, "urgent")
    (team, input, reason) = each(
      ("red", `{"team":"red","id":"1","withdraw":false}`, "withdraw must be true"),
      ("red", twice, "items.blanket appears twice"),
      (" ", line(" ", "delta/ashford", blankets(40), "urgent"), "team can't be blank"),
    )
    result = run_command(run_worker, "{input}\n")
    expect result.exit_code == 0 and result.stdout == refusal(team, "1", 1, reason) + "\n"
  })
}

test "a request with a misspelled field is refused whole, so it can't be withdrawn" {
  with_plan(SamplePlan { ..north_only, kits: family_kit() }, () => {
    request = line("red", "delta/ashford", `"items":{"blanket":40},"kit":{"family":5}`, "urgent")
    result = run_command(run_worker, "{request}\n{withdrawal("red")}\n")
    expect result.exit_code == 0
      and result.stdout.lines() == [
        refusal("red", "1", 1, "kit isn't allowed here. Did you mean kits?"),
        refusal("red", "1", 2, "there's no request '1'"),
      ]
  })
}

test "blank lines count in a refusal's line number" {
  with_plan(() => {
    request = line("red", "delta/ashford", `"items":{"water":10,"insulin":5}`, "critical")
    result = run_command(run_worker, "\n\n{request}\n")
    expect result.exit_code == 0
    expect result.stdout == refusal("red", "1", 3, "unknown item 'insulin'") + "\n"
  })
}

test "a --retry or a --timeout of 0 is refused" {
  with_plan(() => {
    option = each("retry", "timeout")
    result = run_command("{run_worker} --{option} 0s")
    expect result.exit_code == 2 and result.stdout == "" and result.stderr.contains(option)
  })
}
