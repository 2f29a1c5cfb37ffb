// Warehouses that can only carry so much at a time.
import server/scenarios { CommandResult, Peers, peer_address, run_command, set_peer, wait }
import /src/main {
  SamplePlan, Warehouses, ask, change_plan, from_red, heard, kill, north_only, orders, outcome,
  paths_on_disk, refusal, restock, run_worker, send, shipped, start_worker, type_lines, with_plan,
}
import /src/samples { blankets, correction, line, withdrawal }

with scenarios
with Peers = Warehouses {}

const north_limited_to_100 = SamplePlan { ..north_only, order_limits: `{"north":100}` }

test "order limits may be empty, or anything from 1 to 10^12" {
  with_plan(SamplePlan { order_limits: each(`{}`, `{"north": 1, "south": 1000000000000}`) }, () => {
    result = run_command(run_worker, withdrawal("red"))
    expect result.exit_code == 0
    expect result.stdout == refusal("red", "1", 1, "there's no request '1'") + "\n"
    expect run_command(run_worker) == CommandResult {}
  })
}

fn expect_bad_plan(reason: Str) {
  before = paths_on_disk()
  expect run_command(run_worker, from_red(5))
    == CommandResult { exit_code: 2, stderr: "relief: bad plan: {reason}\n" }
  expect paths_on_disk() == before
}

test "a limit that isn't a whole number from 1 to 10^12 is a bad plan that names its warehouse" {
  with_plan(() => {
    name = each("south", "St. Anne's quay")
    limit = each(
      "0",
      "-1",
      "1000000000001",
      "99999999999999999999",
      "2.5",
      "100.0",
      "1e2",
      `"100"`,
      "null",
      "true",
      "[100]",
      `{"blanket":100}`,
    )
    change_plan(SamplePlan {
      warehouses: ["north", name],
      urls: Map.of_pairs([(name, peer_address("south"))]),
      order_limits: "\{\"north\":100,\"{name}\":{limit}\}",
    })

    expect_bad_plan("the order limit for '{name}' has to be a whole number from 1 to 10^12")
  })
}

test "a limit for a warehouse that isn't in the plan is a bad plan" {
  with_plan(SamplePlan { order_limits: `{"north":100,"harbor":100}` }, () => {
    expect_bad_plan("there's an order limit for an unknown warehouse, 'harbor'")
  })
}

test "a critical need that's too large for the boat is split, and all of it goes first" {
  with_plan(north_limited_to_100, () => {
    Peers.capacity["north"] = 100
    worker = start_worker("--retry 10m")
    ask(worker, "blue", "delta/brook", 80)
    ask(worker, "red", "delta/ashford", 250, "critical")
    worker.close_input()
    expect worker.wait_for_exit(5s) == 0
    expect orders() == [
      "north: 100/100 critical blanket to delta/ashford",
      "north: 100/100 critical blanket to delta/ashford",
      "north: 50/50 critical blanket to delta/ashford",
      "north: 80/80 routine blanket to delta/brook",
    ]
    expect heard(worker.stdout(), "red").last() == "covered 250"
    expect heard(worker.stdout(), "blue").last() == "covered 80"
  })
}

test "a district's remainder is split by an order limit" {
  with_plan(north_limited_to_100, () => {
    Peers.capacity["north"] = 100
    requests = [line("red", "delta/ashford", blankets(50)), line("green", "delta", blankets(250))]
    result = run_command(run_worker, requests.join("\n"))
    expect orders() == [
      "north: 50/50 routine blanket to delta/ashford",
      "north: 100/100 routine blanket to delta",
      "north: 100/100 routine blanket to delta",
    ]
    expect heard(result.stdout, "red").last() == "covered 50"
    expect heard(result.stdout, "green").last() == "covered 250"
  })
}

test "a warehouse is only short once it accepts less than it was asked for" {
  with_plan(north_limited_to_100, () => {
    Peers.capacity["north"] = 100
    Peers.stock["north"] = 130
    worker = start_worker("--hold 1s")
    _ = send(worker, [line("red", "delta/ashford", blankets(250))])
    expect heard(worker.stdout(), "red").last() == "partial 130"

    Peers.stock["north"] = 1000
    wait(25s)
    expect Peers.shipments.size == 2
    wait(5s)
    expect Peers.shipments.values().map(it => (it.accepted, it.ordered))
      == [(100, 100), (30, 100), (100, 100), (20, 20)]
    expect heard(worker.stdout(), "red").last() == "covered 250"
  })
}

test "a warehouse with no limit takes all of the rest of a split need" {
  with_plan(SamplePlan { order_limits: `{"north":100}` }, () => {
    Peers.capacity["north"] = 100
    expect run_command(run_worker, line("red", "delta/ashford", blankets(250))).exit_code == 0
    expect orders() == [
      "north: 100/100 routine blanket to delta/ashford",
      "south: 150/150 routine blanket to delta/ashford",
    ]
  })
}

test "each part of a cut-off village's need keeps its urgency, and counts for the village" {
  with_plan(north_limited_to_100, () => {
    Peers.capacity["north"] = 100
    Peers.refusals[("blanket", "delta/ashford")] = 422
    result = run_command(run_worker, "{from_red(150)}\n{line("green", "delta", blankets(150))}")
    expect orders()
      == ["north: 100/100 critical blanket to delta", "north: 50/50 critical blanket to delta"]
    expect outcome(result.stdout, "red") == "covered 150, 150 from above"
    expect outcome(result.stdout, "green") == "covered 150, 0 from above"
  })
}

test "a limit can be added, raised, lowered and removed, by restarting on the same folder" {
  with_plan(north_only, () => {
    Peers.capacity["north"] = 100
    first = start_worker("--hold 1s")
    _ = send(first, [from_red(1000)])
    expect orders().is_empty()
    kill(first)

    Peers.capacity.clear()
    for (limits, stock) in [(`{"north":100}`, 150), (`{"north":300}`, 400), (`{"north":20}`, 30)] {
      change_plan(SamplePlan { ..north_only, order_limits: limits })
      Peers.stock["north"] = stock
      worker = start_worker()
      wait(4s)
      kill(worker)
    }

    change_plan(SamplePlan { ..north_only, order_limits: `{}` })
    Peers.stock["north"] = 1000
    expect heard(run_command(run_worker).stdout, "red").last() == "covered 1000"
    expect Peers.shipments.values().map(it => (it.accepted, it.ordered))
      == [(100, 100), (50, 100), (300, 300), (100, 300), (20, 20), (10, 20), (420, 420)]
  })
}

test "an order in doubt is repeated unchanged under a lower limit, and only the rest is split" {
  with_plan(north_only, () => {
    set_peer("north", :status(500))
    killed = start_worker("--hold 1s")
    _ = send(killed, [from_red(250, "delta")])
    kill(killed)

    change_plan(north_limited_to_100)
    set_peer("north", :ok)
    Peers.stock["north"] = 30
    worker = start_worker()
    wait(4s)
    restock(1000)
    expect heard(worker.stdout(), "red") == ["partial 30", "covered 250"]
    expect Peers.shipments.values().map(it => (it.accepted, it.ordered))
      == [(30, 250), (100, 100), (100, 100), (20, 20)]
  })
}

test "a correction applies to the rest of a split need" {
  with_plan(north_limited_to_100, () => {
    Peers.capacity["north"] = 100
    set_peer("north", :slow(5s))
    worker = start_worker("--hold 1s")
    _ = send(worker, [from_red(4000)])
    type_lines(worker, [correction(from_red(130))])
    worker.close_input()
    expect worker.wait_for_exit(1m) == 0
    expect Peers.shipments.values().map(it => it.ordered) == [100, 30]
  })
}

test "whatever fails, and whatever the limit becomes, a split need is shipped just once" {
  with_plan(north_limited_to_100, () => {
    Peers.capacity["north"] = 100
    requests = "{line("blue", "delta/brook", blankets(80))}\n{from_red(250)}"
    _ = simulate(() => run_command(run_worker, requests))
    change_plan(SamplePlan { ..north_only, order_limits: `{"north":60}` })
    result = run_command(run_worker, requests)
    expect result.exit_code == 0 and heard(result.stdout, "red").last() == "covered 250"
    expect shipped("blanket", "delta/ashford") == 250 and shipped("blanket", "delta/brook") == 80
  })
}
