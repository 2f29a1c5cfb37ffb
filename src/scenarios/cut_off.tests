// Villages that warehouses decline, and that are supplied by way of their districts.
import server/scenarios { HostProcess, Peers, power_loss, run_command, set_peer, wait }
import /src/backlog { Urgency }
import /src/main {
  SamplePlan, Warehouses, ask, change_plan, heard, north_only, orders, outcome, run_worker,
  set_stock, start_worker, type_lines, with_goods, with_plan,
}
import /src/samples { Spot, blankets, is_inside, line }

with scenarios
with Peers = Warehouses {}

// ## Places that a warehouse can't reach

test "a village that every warehouse declines is supplied through its district" {
  with_plan(() => {
    Peers.refusals[("blanket", "delta/ashford")] = 422
    worker = start_worker()
    ask(worker, "red", "delta/ashford", 120, "critical")
    ask(worker, "blue", "delta", 120)
    wait(10s)
    expect orders() == ["north: 120/120 critical blanket to delta"]
    for team in ["red", "blue"] {
      expect heard(worker.stdout(), team) == ["waiting 0", "covered 120"]
    }
  })
}

// Ashford is flooded. Returns the requests of its team, red, and of its district's, blue.
fn flood_ashford() -> Text {
  Peers.refusals[("blanket", "delta/ashford")] = 422
  [
    line("red", "delta/ashford", blankets(50), "critical"),
    line("blue", "delta", blankets(120)),
  ].join("\n")
}

test "a cut-off village's goods keep their urgency, and its team hears that they're above it" {
  with_plan(() => {
    result = run_command(run_worker, flood_ashford())
    expect result.exit_code == 0
    expect orders(with_goods)
      == ["north: 50/50 critical blanket to delta", "north: 70/70 routine blanket to delta"]
    expect outcome(result.stdout, "red") == "covered 50, 50 from above"
    expect outcome(result.stdout, "blue") == "covered 120, 0 from above"
  })
}

test "a cut-off village's goods are its own, even if its district doesn't get its remainder" {
  with_plan(north_only, () => {
    Peers.stock["north"] = 50
    worker = start_worker()
    type_lines(worker, [flood_ashford()])
    wait(1m)
    expect orders(with_goods) == ["north: 50/50 critical blanket to delta"]
    expect outcome(worker.stdout(), "red") == "covered 50, 50 from above"
    expect outcome(worker.stdout(), "blue") == "partial 50, 0 from above"
  })
}

test "a village's goods go straight to it if any warehouse that has some can get there" {
  with_plan(() => {
    Peers.has_boats.add("south")
    (stock, expected, from_above) = each(
      (
        1000,
        "north: 70/70 routine blanket to delta, south: 50/50 critical blanket to delta/ashford",
        0,
      ),
      (0, "north: 50/50 critical blanket to delta, north: 70/70 routine blanket to delta", 50),
    )
    Peers.stock["south"] = stock
    result = run_command(run_worker, flood_ashford())
    expect result.exit_code == 0
    expect orders(with_goods).join(", ") == expected
    expect outcome(result.stdout, "red") == "covered 50, {from_above} from above"
  })
}

test "a cut-off village waits until a place around it has a report, and passes over any without" {
  with_plan(SamplePlan { ..north_only, places: ["p/d/a"] }, () => {
    Peers.refusals[("blanket", "p/d/a")] = 422
    worker = start_worker()
    ask(worker, "red", "p/d/a", 50)
    if each(false, true) {
      wait(11m)
      expect orders().is_empty() and heard(worker.stdout(), "red") == ["waiting 0"]
    }

    ask(worker, "blue", "p", 80)
    wait(10s)
    expect orders(with_goods)
      == ["north: 50/50 routine blanket to p", "north: 30/30 routine blanket to p"]
    expect outcome(worker.stdout(), "red") == "covered 50, 50 from above"

    ask(worker, "green", "p/d", 50)
    wait(10s)
    expect outcome(worker.stdout(), "green") == "covered 50, 50 from above"
  })
}

test "an order by way of a district still counts for its village after a power cut" {
  with_plan(north_only, () => {
    Peers.refusals[("blanket", "delta/ashford")] = 422
    worker = start_worker()
    ask(worker, "red", "delta/ashford", 50)
    wait(10s)
    set_peer("north", :slow(15s))
    ask(worker, "blue", "delta", 50)
    wait(30s)
    expect worker.stderr().ends_with("to north, of 50 blanket for delta, is in doubt\n")
    power_loss()

    // The road has reopened, and south could deliver there.
    Peers.refusals.clear()
    change_plan(SamplePlan { warehouses: ["south", "north"] })
    set_peer("north", :ok)
    result = run_command(run_worker)
    expect result.exit_code == 0
    expect orders() == ["north: 50/50 routine blanket to delta"]
    expect outcome(result.stdout, "red") == "covered 50, 50 from above"
  })
}

test "whatever fails, a cut-off village's goods are shipped just once" {
  with_plan(() => {
    requests = flood_ashford()
    _ = simulate(() => run_command(run_worker, requests))
    result = run_command(run_worker, requests)
    expect result.exit_code == 0

    // The faults decide which warehouse ships each.
    expect orders(with_goods).map(it => it.trim_prefix("north: ").trim_prefix("south: ")).sorted()
      == ["50/50 critical blanket to delta", "70/70 routine blanket to delta"]
    expect outcome(result.stdout, "red") == "covered 50, 50 from above"
  })
}

type Small = Int where 1 <= it <= 40

// What one place of the deeper tree reports, and whether the warehouses decline it.
data Situation { report: (Small, Urgency)?, is_flooded: Bool }

fn need_of(spot: Spot, situations: [Situation]) -> Int {
  inside = Spot.all.sum(it => if it.parent == spot.path { need_of(it, situations) } else { 0 })
  max(inside, if situations[Int(spot)].report is some((count, _)) { count } else { 0 })
}

test "whichever places are flooded, a team is covered if goods can get to it or a team around it" (
  situations: [Situation; 6],
) {
  with_plan(SamplePlan { places: Spot.all.map(it => "{it.path}") }, () => {
    worker = start_worker("--hold 1s")
    for spot in Spot.all {
      Situation { report, is_flooded } = situations[Int(spot)]
      if is_flooded { Peers.refusals[("blanket", spot.path)] = 422 }
      if report is some((count, urgency)) { ask(worker, spot.name, spot.path, count, urgency.name) }
    }

    wait(5s)
    dry = Spot.all.filter(
      it => situations[Int(it)] is Situation { report: some(_), is_flooded: false }
    )
    for spot in Spot.all {
      arrived =
        Peers.shipments.values().sum(it => if is_inside(it.place, spot) { it.accepted } else { 0 })
      expect arrived <= need_of(spot, situations)
      if dry.has(spot) { expect arrived == need_of(spot, situations) }
      if situations[Int(spot)].report is some((count, _))
          and dry.any(it => is_inside(spot.path, it)) {
        expect heard(worker.stdout(), spot.name).last() == "covered {count}"
      }
    }
  })
}

test "a declined need is offered again after 10 minutes, whatever is declined meanwhile" {
  others: List<Text> = ["delta/brook", "delta/cove", "delta/dale"]
  with_plan(SamplePlan { ..north_only, places: others + ["delta/ashford"] }, () => {
    for place in others { Peers.refusals[("water", place)] = 422 }
    Peers.refusals[("blanket", "delta/ashford")] = 422
    worker = start_worker("--hold 0s")
    ask(worker, "red", "delta/ashford", 50, "critical")
    for minute in 1..=12 {
      wait(1m)
      Peers.refusals.swap_remove(("blanket", "delta/ashford"))
      if minute % 4 == 0 {
        type_lines(worker, [line("team {minute}", others[minute / 4 - 1], `"items":{"water":5}`)])
      }

      if minute == 9 { expect orders().is_empty() }
      if minute == 11 {
        expect orders() == ["north: 50/50 critical blanket to delta/ashford"]
      }
    }

    expect heard(worker.stdout(), "red") == ["waiting 0", "covered 50"]
  })
}

// ## Stock that's kept back for a village

fn expect_ashford_covered_by_way_of_delta(worker: HostProcess) {
  expect outcome(worker.stdout(), "red") == "covered 50, 50 from above"
  expect outcome(worker.stdout(), "blue") == "partial 50, 0 from above"
}

test "a cut-off village gets the last blankets, however the plan lists the warehouses" {
  with_plan(SamplePlan { warehouses: each(["north", "south"], ["south", "north"]) }, () => {
    set_stock([("north", 50), ("south", 0)])
    worker = start_worker("--hold 1s", [flood_ashford()])
    wait(10s)
    expect orders(with_goods) == ["north: 50/50 critical blanket to delta"]
    expect_ashford_covered_by_way_of_delta(worker)
  })
}

test "each of several warehouses keeps its blankets for a cut-off village" {
  with_plan(SamplePlan { warehouses: ["north", "south", "east"] }, () => {
    set_stock([("north", 20), ("south", 20), ("east", 10)])
    worker = start_worker("--hold 1s", [flood_ashford()])
    wait(10s)
    expect orders(with_goods) == [
      "east: 10/10 critical blanket to delta",
      "north: 20/50 critical blanket to delta",
      "south: 20/30 critical blanket to delta",
    ]
    expect_ashford_covered_by_way_of_delta(worker)
  })
}

test "blankets are kept for what's left once another warehouse has delivered to the village" {
  with_plan(() => {
    Peers.has_boats.add("south")
    set_stock([("north", 30), ("south", 20)])
    worker = start_worker("--hold 1s", [flood_ashford()])
    wait(10s)
    expect orders(with_goods) == [
      "north: 30/30 critical blanket to delta",
      "south: 20/50 critical blanket to delta/ashford",
    ]
    expect outcome(worker.stdout(), "red") == "covered 50, 30 from above"
  })
}

test "blankets are kept back while another warehouse is slow to answer about something else" {
  with_plan(() => {
    set_peer("south", :slow(2s))
    tents = line("green", "hill/crag", `"items":{"tent":5}`, "critical")
    set_stock([("north", 50), ("south", 0)])
    worker = start_worker("--hold 1s", [flood_ashford(), tents])
    wait(4500ms)
    expect orders() == ["south: 5/5 critical tent to hill/crag"]

    wait(10s)
    expect orders(with_goods)
      == ["north: 50/50 critical blanket to delta", "south: 5/5 critical tent to hill/crag"]
    expect_ashford_covered_by_way_of_delta(worker)
  })
}

test "nothing is kept back for a warehouse that's paused, down or in doubt, or rejects the order" {
  with_plan(() => {
    set_peer("south", each(:status(429), :status(500), :down, :status(400), :status(413)))
    set_stock([("north", 50), ("south", 0)])
    worker = start_worker("--hold 1s", [flood_ashford()])
    wait(5s)
    expect orders(with_goods) == ["north: 50/70 routine blanket to delta"]
    expect outcome(worker.stdout(), "red") == "waiting 0, 0 from above"
  })
}

test "nothing is kept back for a village that has no team around it" {
  with_plan(() => {
    Peers.refusals[("blanket", "delta/ashford")] = 422
    set_stock([("north", 50), ("south", 0)])
    worker = start_worker("--hold 1s", [
      line("red", "delta/ashford", blankets(50), "critical"),
      line("green", "hill/crag", blankets(50)),
    ])
    wait(5s)
    expect orders(with_goods) == ["north: 50/50 routine blanket to hill/crag"]
    expect outcome(worker.stdout(), "red") == "waiting 0, 0 from above"
  })
}

test "blankets that come in with a repeated 422 are kept for the cut-off village" {
  with_plan(() => {
    Peers.restocks[("north", "delta/ashford")] = Deque.of([0, 50])
    set_stock([("north", 0), ("south", 0)])
    worker = start_worker("--hold 1s", [flood_ashford()])
    wait(10m)
    expect orders(with_goods).is_empty()

    wait(1m)
    expect orders(with_goods) == ["north: 50/50 critical blanket to delta"]
    expect_ashford_covered_by_way_of_delta(worker)
  })
}

test "blankets that come in with another place's 422 are kept for a village whose own has lapsed" {
  with_plan(() => {
    Peers.refusals[("blanket", "hill/crag")] = 422
    Peers.restocks[("north", "hill/crag")] = Deque.of([0, 50])
    crag = line("green", "hill/crag", blankets(50), "critical")
    set_stock([("north", 0), ("south", 0)])
    worker = start_worker("--hold 1s", [crag, flood_ashford()])
    wait(11m)
    expect orders(with_goods) == ["north: 50/50 critical blanket to delta"]
    expect_ashford_covered_by_way_of_delta(worker)
  })
}

test "a routine village can't take a cut-off one's blankets in the turn of a critical district" {
  with_plan(() => {
    Peers.refusals[("blanket", "delta/ashford")] = 422
    set_stock([("north", 50), ("south", 0)])
    worker = start_worker("--hold 1s", [
      line("red", "delta/ashford", blankets(50), "critical"),
      line("blue", "delta", blankets(50), "critical"),
      line("green", "delta/brook", blankets(50)),
    ])
    wait(10s)
    expect orders(with_goods) == ["north: 50/50 critical blanket to delta"]
    expect outcome(worker.stdout(), "red") == "covered 50, 50 from above"
  })
}
