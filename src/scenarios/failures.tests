// Warehouses, disks and the worker itself fail, and nothing is lost or shipped twice.
import tasks
import server/scenarios {
  Behavior, CommandResult, HostProcess, Peers, move_clock, power_loss, run_command, set_disk_fault,
  set_peer, set_peer_behavior, wait,
}
import /src/backlog { Urgency }
import /src/main {
  SamplePlan, Warehouses, ask, family_kit, heard, orders, run_worker, set_stock, shipped,
  start_worker, type_lines, with_plan,
}
import /src/samples { blankets, line }

with scenarios
with Peers = Warehouses {}

test "an order with no answer counts as on the way, even after a power cut, until it's answered" {
  with_plan(() => {
    set_peer("north", :slow(15s))
    worker = start_worker()
    ask(worker, "red", "delta", 100)
    wait(2m)
    power_loss()

    restarted = start_worker()
    ask(restarted, "blue", "delta/brook", 130)
    wait(2m)
    expect orders()
      == ["north: 100/100 routine blanket to delta", "south: 30/30 routine blanket to delta/brook"]
    expect heard(restarted.stdout(), "red") == ["partial 30"]

    set_peer("north", :ok)
    restarted.close_input()
    expect restarted.wait_for_exit(1m) == 0 and Peers.shipments.size == 2
    expect heard(restarted.stdout(), "red") == ["partial 30", "covered 100"]
    expect heard(restarted.stdout(), "blue") == ["waiting 0", "partial 30", "covered 130"]
  })
}

// North ships 100 blankets, but its answer comes too late.
fn leave_order_in_doubt() -> HostProcess {
  set_peer("north", :slow(15s))
  worker = start_worker()
  ask(worker, "red", "delta", 100)
  wait(30s)
  expect orders() == ["north: 100/100 routine blanket to delta"]
  worker
}

test "after a restart, a call that has no effect doesn't free an order that may have shipped" {
  with_plan(() => {
    _ = leave_order_in_doubt()
    power_loss()
    set_peer("north", each(:down, :status(429), :status(401), :status(400)))
    worker = start_worker()
    worker.close_input()
    wait(2m)
    expect orders() == ["north: 100/100 routine blanket to delta"]
    expect worker.stdout() == ""

    set_peer("north", :ok)
    expect worker.wait_for_exit(1m) == 0 and heard(worker.stdout(), "red") == ["covered 100"]
    expect Peers.shipments.size == 1
  })
}

test "the worker stays for an order in doubt, even once every request has expired" {
  with_plan(() => {
    worker = leave_order_in_doubt()
    worker.close_input()
    wait(25m)
    expect heard(worker.stdout(), "red") == ["waiting 0", "expired 0"]
    expect worker.exit_code() is none

    set_peer("north", :ok)
    expect worker.wait_for_exit(1m) == 0
    expect heard(worker.stdout(), "red") == ["waiting 0", "expired 0", "covered 100"]
  })
}

test "an order that a warehouse plainly didn't take goes to another" {
  with_plan(() => {
    set_peer("north", each(:down, :status(429), :status(422), :status(401)))
    expect run_command(run_worker, line("red", "delta", blankets(10))).exit_code == 0
    expect orders() == ["south: 10/10 routine blanket to delta"]
  })
}

test "an order that's rejected as a bad request doesn't delay the others" {
  with_plan(() => {
    Peers.refusals[("blanket", "delta/ashford")] = 400
    worker = start_worker()
    ask(worker, "red", "delta/ashford", 5_000_000_000, "critical")
    ask(worker, "blue", "delta/brook", 50, "urgent")
    wait(5m)
    expect heard(worker.stdout(), "blue") == ["waiting 0", "covered 50"]
  })
}

// The statuses that blame an order itself, and not the warehouse or its caller.
table Objection | status: u16 {
  bad_request   | 400
  too_large     | 413
  declined      | 422
}

test "whichever orders the warehouses object to, all the others are shipped" (
  needs: [(Urgency, Objection?); 4],
) {
  with_plan(() => {
    worker = start_worker("--hold 1s --retry 1s")
    var expected = List<(Text, Text, Int)>()
    for at, (urgency, objection) in needs {
      (item, place) = (["blanket", "water"][at % 2], ["delta/ashford", "delta/brook"][at / 2])
      if objection is some(it) {
        Peers.refusals[(item, place)] = it.status
      } else {
        expected.push((item, place, 5))
      }

      type_lines(worker, [line("team {at}", place, "\"items\":\{\"{item}\":5\}", urgency.name)])
    }

    wait(10s)
    expect Peers.shipments.values().map(it => (it.item, it.place, it.accepted)).sorted()
      == expected.sorted()
  })
}

test "a busy warehouse is left alone for as long as it asks" {
  with_plan(() => {
    Peers.stock["south"] = 0
    set_peer_behavior("north", Behavior {
      response: :status(503),
      headers: [("retry-after", "120")],
    })

    worker = start_worker()
    ask(worker, "red", "delta", 10)
    wait(10s)
    set_peer("north", :ok)
    wait(110s)
    expect heard(worker.stdout(), "red") == ["waiting 0"]
    wait(10s)
    expect heard(worker.stdout(), "red") == ["waiting 0", "covered 10"]
  })
}

test "setting the clock back doesn't stretch the hold or a pause" {
  with_plan(() => {
    set_stock([("north", 0), ("south", 0)])
    worker = start_worker()
    ask(worker, "red", "delta", 10)
    wait(1s)
    move_clock(0s - 1h)
    wait(9s)
    expect Peers.shipments.size == 2

    Peers.stock["north"] = 10
    move_clock(0s - 1h)
    wait(30s)
    expect heard(worker.stdout(), "red") == ["waiting 0", "covered 10"]
  })
}

test "a slow warehouse's answer counts if it comes within --timeout" {
  with_plan(() => {
    set_peer("north", :slow(15s))
    worker = start_worker("--timeout 20s")
    ask(worker, "red", "delta", 10)
    wait(25s)
    expect heard(worker.stdout(), "red") == ["waiting 0", "covered 10"]
  })
}

test "a notice that couldn't be printed is printed by the next run" {
  with_plan(() => {
    worker = start_worker()
    ask(worker, "red", "delta", 10)
    wait(2s)
    worker.close_output()
    expect worker.wait_for_exit(1m) == 1
    expect heard(run_command(run_worker).stdout, "red") == ["covered 10"]
  })
}

test "a request that can't be saved isn't confirmed or ordered" {
  with_plan(() => {
    worker = start_worker("--hold 0s")
    wait(1s)
    set_disk_fault(:full)
    ask(worker, "red", "delta", 10)
    expect worker.wait_for_exit(1m) == 1 and worker.stdout() == "" and orders().is_empty()
  })
}

test "two workers can't share a journal" {
  with_plan(() => {
    request = line("red", "delta", blankets(10))
    runs = tasks.map_index(2, _ => run_command(run_worker, request))
    expect runs.map(run => run.exit_code).sorted() == [0, 1]
    expect orders() == ["north: 10/10 routine blanket to delta"]
  })
}

// The teams send their requests again only if they've heard nothing.
fn expect_exact_supply_after(trouble: fn(Str) -> CommandResult) {
  Peers.stock["north"] = 45
  requests = [
    ("red", line("red", "delta/ashford", blankets(40))),
    ("blue", line("blue", "delta/ashford", `"kits":{"family":25}`, "critical")),
    ("green", line("green", "delta", blankets(120), "urgent")),
  ]
  first = trouble(requests.map(it => it.1).join("\n"))
  whole_lines = first.stdout.cut_last('\n')
  var output: Text = if whole_lines.1 is none { "" } else { "{whole_lines.0}\n" }
  unheard = requests.filter(it => heard(output, it.0).is_empty())
  second = run_command(run_worker, unheard.map(it => it.1).join("\n"))
  output.add(second.stdout)

  expect second.exit_code == 0
  expect shipped("blanket", "delta") == 120 and shipped("blanket", "delta/ashford") <= 50
  expect shipped("water", "delta") == 500 and shipped("water", "delta/ashford") == 500
  expect heard(output, "red").last() == "covered 40"
    and heard(output, "blue").last() == "covered 50"
  expect heard(output, "green").last() == "covered 120"
}

test "whatever fails, exactly what's needed is shipped, and every team hears" {
  with_plan(SamplePlan { kits: family_kit() }, () => {
    expect_exact_supply_after(input => simulate(() => run_command(run_worker, input)))
  })
}

test "unreliable warehouses ship exactly what's needed" {
  with_plan(SamplePlan { kits: family_kit() }, () => {
    for name in ["north", "south"] { set_peer(name, :flaky(40)) }
    expect_exact_supply_after(input => {
      simulate(only: [], () => run_command("{run_worker} --retry 1s --timeout 2s", input))
    })
  })
}
