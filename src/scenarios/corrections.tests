// Teams withdraw and correct their requests.
import server/scenarios {
  CommandResult, HostProcess, Peers, power_loss, run_command, set_peer, wait,
}
import /src/main {
  SamplePlan, Warehouses, ask, change_plan, from_red, heard, kill, north_only, orders, outcome,
  refusal, restock, run_worker, send, set_stock, start_worker, type_lines, with_goods, with_plan,
}
import /src/samples { blankets, correction, line, withdrawal }

with scenarios
with Peers = Warehouses {}

// ## Withdrawals

const red_withdrawn = `{"team":"red","id":"1","status":"withdrawn"}`

test "a withdrawal of a request that was never sent is refused" {
  with_plan(() => {
    result = run_command(run_worker, withdrawal("red"))
    expect result.exit_code == 0
    expect result.stdout == refusal("red", "1", 1, "there's no request '1'") + "\n"
  })
}

test "a withdrawn request no longer gives its place a need, an urgency or a turn" {
  with_plan(north_only, () => {
    Peers.stock["north"] = 0
    worker = start_worker("--hold 1s")
    _ = send(worker, [
      line("red", "delta/ashford", blankets(400), "critical"),
      line("blue", "delta/brook", blankets(50)),
      line("green", "delta/ashford", blankets(100)),
    ])
    expect send(worker, [withdrawal("red")]) == [red_withdrawn]
    restock(120)
    expect orders(with_goods) == [
      "north: 50/50 routine blanket to delta/brook",
      "north: 70/100 routine blanket to delta/ashford",
    ]
  })
}

test "a withdrawn request no longer lets its district take goods for a cut-off village" {
  with_plan(north_only, () => {
    Peers.refusals[("blanket", "delta/ashford")] = 422
    Peers.stock["north"] = 0
    worker = start_worker("--hold 1s")
    _ = send(worker, [
      line("red", "delta/ashford", blankets(50)),
      line("green", "delta", blankets(120)),
    ])
    _ = send(worker, [withdrawal("green")])
    restock(1000)
    expect orders(with_goods).is_empty() and heard(worker.stdout(), "red") == ["waiting 0"]
  })
}

test "a withdrawn request's order in doubt still counts for its place, even after a kill" {
  with_plan(north_only, () => {
    set_peer("north", :status(500))
    Peers.stock["north"] = 0
    killed = start_worker("--hold 1s")
    _ = send(killed, [line("red", "delta/ashford", blankets(400))])
    expect send(killed, [withdrawal("red")]) == [red_withdrawn]
    _ = send(killed, [line("blue", "delta/ashford", blankets(300))])
    expect heard(killed.stdout(), "blue") == ["waiting 0"]
    kill(killed)

    change_plan(SamplePlan {})
    worker = start_worker()
    worker.close_input()
    wait(1m)
    expect orders().is_empty() and worker.stdout() == ""

    Peers.stock["north"] = each(400, 100)
    var expected: List<Text> = [
      "north: {Peers.stock["north"]}/400 routine blanket to delta/ashford",
    ]
    if Peers.stock["north"] == 100 {
      expected.push("south: 200/200 routine blanket to delta/ashford")
    }

    set_peer("north", :ok)
    expect worker.wait_for_exit(1m) == 0 and orders() == expected
    expect heard(worker.stdout(), "blue").last() == "covered 300"
  })
}

test "a withdrawal is held like a request, and survives a kill" {
  with_plan(() => {
    expect run_command(run_worker, line("red", "delta", blankets(10))).exit_code == 0
    killed = start_worker("--hold 10m")
    expect send(killed, [withdrawal("red")]).is_empty()
    _ = send(killed, [withdrawal("red")])
    expect heard(killed.stdout(), "red") == ["covered 10"]
    power_loss()
    expect run_command(run_worker) == CommandResult { stdout: "{red_withdrawn}\n" }
  })
}

test "an expired request can be withdrawn, and nothing brings it back" {
  with_plan(() => {
    set_stock([("north", 0), ("south", 0)])
    request = line("red", "delta", blankets(5))
    expect heard(run_command("{run_worker} --retry 10m", request).stdout, "red").last()
      == "expired 0"
    expect run_command(run_worker, withdrawal("red")).stdout == "{red_withdrawn}\n"

    Peers.stock["north"] = 100
    change_plan(SamplePlan { length: 1h })
    expect run_command(run_worker, request).stdout == "{red_withdrawn}\n"
    reason = "an earlier request has this id, and that one no longer stands"
    expect run_command(run_worker, line("red", "delta", blankets(6))).stdout
      == "{refusal("red", "1", 1, reason)}\n{red_withdrawn}\n"
    expect orders(with_goods).is_empty()
  })
}

// ## Corrections

const red_replaced = `{"team":"red","id":"1","status":"replaced","by":"2"}`

const red_covered = `{"team":"red","id":"2","status":"covered",`
  + `"items":{"blanket":{"requested":400,"accepted":400,"from_above":0}}}`

test "a line that names no request is refused after the usual checks, and isn't remembered" {
  with_plan(() => {
    cases: List<(Text, Text, Text)> = [
      (withdrawal("red"), "1", "there's no request '1'"),
      (correction(from_red(400)), "2", "there's no request '1'"),
      (withdrawal("red", "2"), "2", "there's no request '2'"),
      (correction(from_red(400), "1"), "1", "there's no request '1'"),
      (from_red(400, "ashford"), "1", "unknown place 'ashford'"),
      (correction(from_red(400)), "2", "there's no request '1'"),
      (withdrawal("red"), "1", "there's no request '1'"),
      (correction(from_red(400, "ashford")), "2", "unknown place 'ashford'"),
      (correction(from_red(0)), "2", "it asks for nothing"),
    ]
    var stdout = ""
    for at, (_, id, reason) in cases { stdout.add("{refusal("red", id, at + 1, reason)}\n") }
    for _ in 0..2 {
      result = run_command(run_worker, cases.map(it => it.0).join("\n"))
      expect result.exit_code == 0 and result.stdout == stdout
    }
  })
}

fn catch_mistake_within_hold() {
  blue = line("blue", "delta/brook", blankets(300), "critical")
  worker = start_worker("--hold 1s")
  _ = send(worker, [from_red(4000), correction(from_red(400)), blue])
  worker.close_input()
  expect worker.wait_for_exit(5s) == 0
  expect worker.stdout().contains(red_replaced) and worker.stdout().contains(red_covered)
  expect heard(worker.stdout(), "blue").last() == "covered 300"
}

test "a mistake that's caught within the hold is never ordered for" {
  with_plan(north_only, () => {
    catch_mistake_within_hold()
    expect Peers.shipments.values().map(it => "{it.ordered} {it.place}")
      == ["400 delta/ashford", "300 delta/brook"]
  })
}

test "after a restart, repeats get their status, and only a standing request can be changed" {
  with_plan(north_only, () => {
    catch_mistake_within_hold()
    worker = start_worker("--hold 1s")
    withdrawn = `{"team":"red","id":"2","status":"withdrawn"}`
    exchanges: List<(Text, Text)> = [
      (from_red(4000), red_replaced),
      (correction(from_red(400)), red_covered),
      (withdrawal("red"), refusal("red", "1", 3, "request '1' no longer stands")),
      (correction(from_red(5), "3"), refusal("red", "3", 4, "request '1' no longer stands")),
      (withdrawal("blue", "2"), refusal("blue", "2", 5, "there's no request '2'")),
      (correction(from_red(5, "moor"), "3", "2"), refusal("red", "3", 6, "unknown place 'moor'")),
      (withdrawal("red", "2"), withdrawn),
      (withdrawal("red", "2"), withdrawn),
      (correction(from_red(400)), withdrawn),
      (from_red(4000), red_replaced),
    ]
    for (sent, expected) in exchanges { expect send(worker, [sent]) == [expected] }
    expect Peers.shipments.size == 2
  })
}

test "a village's surplus meets its later needs and its district's, but not its neighbor's" {
  with_plan(north_only, () => {
    district = each(1500, 900)
    worker = start_worker("--hold 1s")
    _ = send(worker, [
      from_red(4000),
      line("blue", "delta/brook", blankets(300)),
      line("green", "delta", blankets(district)),
    ])
    expect send(worker, [correction(from_red(400))]).sorted() == [red_replaced, red_covered]
    restock(10_000)
    _ = send(worker, [line("gold", "delta/ashford", blankets(900))])

    var expected: List<Text> = [
      "north: 1000/4000 critical blanket to delta/ashford",
      "north: 300/300 routine blanket to delta/brook",
    ]
    if district == 1500 { expected.push("north: 200/200 routine blanket to delta") }
    expect orders(with_goods) == expected
    expect heard(worker.stdout(), "blue").last() == "covered 300"
    expect heard(worker.stdout(), "green").last() == "covered {district}"
    expect district == 1500 or heard(worker.stdout(), "green") == ["waiting 0", "covered 900"]
    expect heard(worker.stdout(), "gold") == ["covered 900"]
  })
}

test "a correction keeps its turn, unless it's for another place" {
  with_plan(north_only, () => {
    (place, expected) = each(
      ("delta/ashford", "north: 350/350 critical blanket to delta/ashford"),
      (
        "hill/crag",
        "north: 300/300 critical blanket to delta/brook, "
          + "north: 50/350 critical blanket to hill/crag",
      ),
    )
    Peers.stock["north"] = 0
    worker = start_worker("--hold 1s")
    _ = send(worker, [from_red(400), line("blue", "delta/brook", blankets(300), "critical")])
    _ = send(worker, [correction(from_red(350, place))])
    restock(350)
    expect orders(with_goods).join(", ") == expected
  })
}

test "a cut-off village's mistaken goods are shared out again" {
  with_plan(north_only, () => {
    Peers.refusals[("blanket", "delta/ashford")] = 422
    worker = start_worker("--hold 1s")
    _ = send(worker, [
      from_red(4000),
      line("blue", "delta/brook", blankets(300)),
      line("green", "delta", blankets(100)),
    ])
    _ = send(worker, [correction(from_red(400))])
    restock(1000)
    expect orders(with_goods) == ["north: 1000/4000 critical blanket to delta"]
    expect worker.stdout().contains(red_covered.replace(`"from_above":0`, `"from_above":400`))
    expect outcome(worker.stdout(), "blue") == "covered 300, 300 from above"
    expect heard(worker.stdout(), "green") == ["waiting 0", "covered 100"]
  })
}

test "a district keeps what it was promised of the goods that its village frees" {
  with_plan(SamplePlan { ..north_only, places: ["p/d/a", "p/e"] }, () => {
    Peers.stock["north"] = 200
    worker = start_worker("--hold 1s")
    _ = send(worker, [line("gold", "p", blankets(200))])
    _ = send(worker, [line("red", "p/d/a", blankets(200)), line("green", "p/d", blankets(80))])
    _ = send(worker, [line("blue", "p/e", blankets(150), "critical")])
    _ = send(worker, [withdrawal("red")])
    expect outcome(worker.stdout(), "blue") == "partial 120, 120 from above"

    again = send(worker, [line("gold", "p", blankets(200)), line("green", "p/d", blankets(80))])
      .join("\n")
    expect outcome(again, "gold") == "covered 200, 0 from above"
    expect outcome(again, "green") == "covered 80, 80 from above"
    restock(1000)
    expect Peers.shipments.values().last()?.ordered == 30
    expect orders(with_goods)
      == ["north: 200/200 routine blanket to p", "north: 30/30 critical blanket to p/e"]
  })
}

test "whatever fails, just the last of a chain of corrections is shipped" {
  with_plan(north_only, () => {
    Peers.stock["north"] = 0
    killed = start_worker("--hold 1s")
    _ = send(killed, [from_red(4000), line("blue", "hill/crag", blankets(9))])
    kill(killed)

    changes = [
      correction(from_red(400)),
      withdrawal("blue"),
      correction(line("red", "delta/brook", `"items":{"tent":40}`), "3", "2"),
    ].join("\n")
    first = simulate(() => run_command(run_worker, changes))
    second = run_command(run_worker, changes)
    expect second.exit_code == 0 and (first.stdout + second.stdout).contains(red_replaced)
    expect second.stdout.contains(`{"team":"red","id":"2","status":"replaced","by":"3"}`)
    expect heard(second.stdout, "blue").last() == "withdrawn"

    Peers.stock["north"] = 1000
    expect run_command(run_worker).exit_code == 0
    expect orders(with_goods) == ["north: 40/40 routine tent to delta/brook"]
  })
}

// ## Goods from above, once a need has gone

// Sends routine reports, each once the one before has had its full effect.
fn report_in_turn(worker: HostProcess, reports: [(Str, Str, Int)]) {
  for (team, place, count) in reports { _ = send(worker, [line(team, place, blankets(count))]) }
}

fn red_corrects_to(count: Int) -> Text { correction(line("red", "delta/ashford", blankets(count))) }

fn expect_brook_to_get_its_own(worker: HostProcess) {
  report_in_turn(worker, [("blue", "delta/brook", 50)])
  expect orders(with_goods) == [
    "north: 50/50 routine blanket to delta",
    "north: 50/50 routine blanket to delta/ashford",
    "north: 50/50 routine blanket to delta/brook",
  ]
  expect outcome(worker.stdout(), "blue") == "covered 50, 0 from above"
  worker.close_input()
  expect worker.wait_for_exit(5s) == 0
}

test "a village keeps the district's goods that it was told of, even once it has a surplus" {
  with_plan(north_only, () => {
    worker = start_worker("--hold 1s --retry 1s")
    report_in_turn(worker, [
      ("green", "delta", 50),
      ("gold", "delta/ashford", 50),
      ("red", "delta/ashford", 100),
    ])
    _ = send(worker, [each(withdrawal("red"), red_corrects_to(30))])
    expect outcome(worker.stdout(), "gold") == "covered 50, 50 from above"
    if each(false, true) {
      kill(worker)
      expect_brook_to_get_its_own(start_worker("--hold 1s --retry 1s"))
    } else {
      expect_brook_to_get_its_own(worker)
    }
  })
}

test "a village keeps the district's goods if its surplus comes from an order that was in doubt" {
  with_plan(north_only, () => {
    worker = start_worker("--hold 1s --retry 1s")
    report_in_turn(worker, [("green", "delta", 50)])
    set_peer("north", :status(500))
    report_in_turn(worker, [("red", "delta/ashford", 100)])
    if each(false, true) {
      report_in_turn(worker, [("gold", "delta/ashford", 50)])
      _ = send(worker, [withdrawal("red")])
    } else {
      _ = send(worker, [red_corrects_to(50)])
    }

    set_peer("north", :ok)
    wait(4s)
    expect_brook_to_get_its_own(worker)
  })
}

test "only the goods from above that are beyond a place's largest standing request are freed" {
  with_plan(north_only, () => {
    worker = start_worker("--hold 1s --retry 1s")
    report_in_turn(worker, [
      ("green", "delta", 80),
      ("gold", "delta/ashford", 30),
      ("red", "delta/ashford", 100),
    ])
    _ = send(worker, [withdrawal("red")])
    report_in_turn(worker, [("blue", "delta/brook", 60)])
    expect orders(with_goods) == [
      "north: 80/80 routine blanket to delta",
      "north: 20/20 routine blanket to delta/ashford",
      "north: 10/10 routine blanket to delta/brook",
    ]
    expect outcome(worker.stdout(), "blue") == "covered 60, 50 from above"

    // A new notice counts what was delivered to the village first.
    report_in_turn(worker, [("gold", "delta/ashford", 30)])
    expect outcome(worker.stdout(), "gold") == "covered 30, 10 from above"
  })
}

test "a district keeps the province's goods, however much was delivered inside it" {
  with_plan(SamplePlan { ..north_only, places: ["p/d/a", "p/e"] }, () => {
    worker = start_worker("--hold 1s --retry 1s")
    report_in_turn(worker, [("green", "p", 50), ("gold", "p/d", 50), ("red", "p/d/a", 100)])
    _ = send(worker, [withdrawal("red")])
    report_in_turn(worker, [("blue", "p/e", 50)])
    expect orders(with_goods) == [
      "north: 50/50 routine blanket to p",
      "north: 50/50 routine blanket to p/d/a",
      "north: 50/50 routine blanket to p/e",
    ]
    expect outcome(worker.stdout(), "blue") == "covered 50, 0 from above"
  })
}

test "a request that's still being held keeps the goods from above that it was told of" {
  with_plan(SamplePlan { ..north_only, places: ["p/d/a", "p/e"] }, () => {
    worker = start_worker("--hold 3s --retry 1s")
    report_in_turn(worker, [("green", "p", 50), ("gold", "p/d/a", 50)])

    // Another 50 for the village go by way of p/d, and are in doubt when their need goes.
    for place in ["p/d/a", "p"] { Peers.refusals[("blanket", place)] = 422 }
    report_in_turn(worker, [("red", "p/d/a", 100)])
    set_peer("north", :status(500))
    report_in_turn(worker, [("teal", "p/d", 1)])
    _ = send(worker, [withdrawal("red"), withdrawal("teal")])

    ask(worker, "pink", "p/d", 50)
    wait(1200ms)
    expect outcome(worker.stdout(), "pink") == "covered 50, 50 from above"
    is_withdrawn = each(false, true)
    if is_withdrawn { type_lines(worker, [withdrawal("pink")]) }
    set_peer("north", :ok)
    wait(1500ms)
    expect orders(with_goods)
      == ["north: 50/50 routine blanket to p", "north: 50/50 routine blanket to p/d"]

    wait(2s)
    report_in_turn(worker, [("blue", "p/e", 50)])
    wait(2s)
    expect outcome(worker.stdout(), "blue")
      == "covered 50, {if is_withdrawn { 50 } else { 0 }} from above"
  })
}
