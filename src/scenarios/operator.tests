// The operator resolves orders and changes the plan.
import server/scenarios {
  CommandResult, Peers, main_host, peer_address, run_command, set_peer, wait, write_file,
}
import /src/main {
  SamplePlan, Warehouses, ask, change_plan, family_kit, heard, orders, paths_on_disk, run_worker,
  set_stock, start_worker, with_plan,
}
import /src/samples { blankets, line }

with scenarios
with Peers = Warehouses {}

// Leaves an order for 100 blankets in doubt at north, and returns its id as the log gives it.
fn strand_an_order() -> Text {
  set_peer("north", :stall)
  worker = start_worker()
  ask(worker, "red", "delta/brook", 100)
  wait(1m)
  worker.signal(:term)
  expect worker.wait_for_exit(1s) == 143

  last_line = copy (worker.stderr().lines().last() else panic("the order is logged"))
  expect last_line.ends_with("to north, of 100 blanket for delta/brook, is in doubt")
  last_line.words().get(1) else panic("the id is the second word")
}

test "the operator resolves an order whose warehouse is gone, and the rest is ordered elsewhere" {
  with_plan(() => {
    id = strand_an_order()
    urls: Map<Text, Text> = Map.of_pairs([("west", peer_address("north"))])
    change_plan(SamplePlan { warehouses: ["west", "south"], urls })
    set_peer("north", :down)
    expect run_command(run_worker) == CommandResult {
      exit_code: 2,
      stderr: "relief: bad plan: the warehouse 'north' has yet to answer order {id}\n",
    }

    expect run_command("resolve {id} 101 --data data").exit_code == 1
    expect run_command("resolve {id} 60 --data data") == CommandResult {}
    expect run_command("resolve {id} 60 --data data") == CommandResult {
      exit_code: 1,
      stderr: "relief: no order with that id is waiting for an answer\n",
    }

    expect heard(run_command(run_worker).stdout, "red") == ["partial 60", "covered 100"]
    expect orders() == ["south: 40/40 routine blanket to delta/brook"]
  })
}

test "resolving in a mistyped folder says that there's no journal, and creates nothing" {
  with_plan(() => {
    before = paths_on_disk()
    for _ in 0..2 {
      expect run_command("resolve x-1 5 --data dta")
        == CommandResult { exit_code: 1, stderr: "relief: there's no journal in dta\n" }
    }

    expect paths_on_disk() == before
  })
}

test "resolve only speaks for a journal that a worker made, and leaves any other path alone" {
  with_plan(() => {
    write_file("papers/roads.txt", "The bridge at Ashford is out.\n")
    main_host().edit_disk(disk => { disk.folders["empty"] = true })
    expect run_command("run --plan plan.json --data flood/data").exit_code == 0
    expect run_command("resolve x-1 5 --data flood/data").stderr.contains("no order")

    before = paths_on_disk()
    path = each("papers", "empty", "flood", "flood/data/data", "new/data", "plan.json")
    expect run_command("resolve x-1 5 --data {path}")
      == CommandResult { exit_code: 1, stderr: "relief: there's no journal in {path}\n" }
    expect paths_on_disk() == before
  })
}

test "a place or an item can't be renamed until its period has ended" {
  with_plan(() => {
    expect run_command(run_worker, line("red", "delta/brook", blankets(5))).exit_code == 0
    (name, renamed) = each(
      ("brook", SamplePlan { places: ["delta/ashford", "delta/other"] }),
      ("blanket", SamplePlan { items: ["other", "water"] }),
    )
    change_plan(renamed)
    refused = run_command(run_worker)
    expect refused.exit_code == 2 and refused.stderr.ends_with("{name}' is still in use\n")
    wait(20m)
    expect run_command(run_worker) == CommandResult {}
  })
}

test "a period that's extended takes up its expired requests again" {
  with_plan(() => {
    set_stock([("north", 0), ("south", 0)])
    first = run_command("{run_worker} --retry 10m", line("red", "delta", blankets(5)))
    expect heard(first.stdout, "red") == ["waiting 0", "expired 0"]
    Peers.stock["north"] = 5
    change_plan(SamplePlan { length: 1h })
    expect heard(run_command(run_worker).stdout, "red") == ["waiting 0", "covered 5"]
  })
}

test "a bad plan is refused before anything is done" {
  with_plan(() => {
    text = each(
      SamplePlan { urls: Map.of_pairs([("north", "ftp://127.0.0.1/north")]) }.json(),
      SamplePlan { places: ["delta/ashford", "delta//brook"] }.json(),
      SamplePlan { kits: family_kit() }.json().replace(`"kits"`, `"kit"`),  // a misspelled field
    )
    write_file("plan.json", text)
    result = run_command(run_worker, line("red", "delta", blankets(5)))
    expect result.exit_code == 2 and result.stderr.starts_with("relief: bad plan: ")
    expect result.stdout == "" and orders().is_empty()
  })
}

test "a bad plan's message says what's wrong with it" {
  (plan, word) = each(
    (SamplePlan { kits: family_kit([("blanket", 2), ("soap", 1)]) }, "soap"),
    (SamplePlan { kits: family_kit([("blanket", 0)]) }, "family"),
    (SamplePlan { places: ["delta/ashford", "delta/ brook"] }, "padded"),
    (SamplePlan { urls: Map.of_pairs([("north", "ftp://127.0.0.1/north")]) }, "north"),
  )
  with_plan(plan, () => {
    result = run_command(run_worker)
    expect result.exit_code == 2 and result.stdout == "" and result.stderr.contains(word)
  })
}

test "a plan with no warehouses is refused" {
  with_plan(SamplePlan { warehouses: [] }, () => {
    expect run_command(run_worker)
      == CommandResult { exit_code: 2, stderr: "relief: bad plan: it has no warehouses\n" }
  })
}
