// A warehouse gets to ship what it has, whatever it lacks and whatever pauses it.
import json
import server/scenarios { FakeResponse, Peers, set_peer, wait }
import /src/main {
  SamplePlan, Warehouses, answers_to_first, ask, heard, north_only, orders, start_worker,
  with_goods, with_plan,
}
import /src/samples { blankets, line }

with scenarios
with Peers = Warehouses {}

// ## A slow warehouse that lacks many items

fn lacked_items() -> List<Text> { List.filled_by(8, at => "item{at + 1}") }

fn shortage_plan() -> SamplePlan {
  places = List.filled_by(20, at => "fen/{at}") + north_only.places
  SamplePlan { ..north_only, places, items: lacked_items() + ["blanket"] }
}

// North takes 5 s over each answer, and has none of item1 to item8. Returns red's critical request
// for them.
fn slow_north_lacks_8_items() -> Text {
  for item in lacked_items() { _ = Peers.lacking.get_or_insert(item, 1000) }
  set_peer("north", :slow(5s))
  wanted = json.encode(Map.of(lacked_items(), item => (item, 10)))
  line("red", "delta/ashford", "\"items\":{wanted}", "critical")
}

fn from_blue(urgency: Str = "critical") -> Text {
  line("blue", "delta/brook", blankets(40), urgency)
}

test "a slow warehouse is asked for what it has, and for each item that it lacks" {
  with_plan(shortage_plan(), () => {
    worker =
      start_worker(requests: [slow_north_lacks_8_items(), from_blue(each("critical", "routine"))])
    asked = answers_to_first(20, within: 110s)
    expect asked.size == 20 and asked.has(("blanket", 40)) and asked.has(("item8", 0))
    expect heard(worker.stdout(), "blue").last() == "covered 40"
  })
}

test "a slow warehouse is asked again for an item that it lacked and has since got" {
  with_plan(shortage_plan(), () => {
    Peers.lacking["item8"] = 1
    _ = start_worker(requests: [slow_north_lacks_8_items(), from_blue()])
    asked = answers_to_first(40, within: 210s)
    expect asked.size == 40
    first = asked.find(("item8", 0)) else panic("it's asked for item8")
    expect asked[first + 1..].first_items(20).has(("item8", 10))
  })
}

test "the items that a slow warehouse lacks don't all come between one routine need and the next" {
  with_plan(shortage_plan(), () => {
    villages = List.filled_by(20, at => line("{at}", "fen/{at}", blankets(40)))
    worker = start_worker(requests: [slow_north_lacks_8_items()] + villages)
    asked = answers_to_first(100, within: 510s)
    expect asked.size == 100 and asked.count(it => it == ("blanket", 40)) == 20
    for at in 0..20 { expect heard(worker.stdout(), "{at}").last() == "covered 40" }
  })
}

test "a slow warehouse that lacks many items gives its last blankets to the most urgent need" {
  with_plan(shortage_plan(), () => {
    Peers.stock["north"] = 40
    _ = start_worker(requests: [
      slow_north_lacks_8_items(),
      line("gold", "hill/crag", blankets(40)),
      from_blue(),
    ])
    wait(4m)
    expect orders(with_goods) == ["north: 40/40 critical blanket to delta/brook"]
  })
}

// ## A busy warehouse

fn hill_villages() -> List<Text> { List.filled_by(25, at => "hill/{at}") }

fn hour_plan() -> SamplePlan {
  items: List<Text> = ["blanket", "rice", "soap", "insulin"]
  SamplePlan { ..north_only, places: hill_villages() + north_only.places, items, length: 1h }
}

fn critical_rice() -> Text {
  line("red", "delta/ashford", `"items":{"rice":10}`, "critical")
}

test "a warehouse that takes one call a second ships what it has, and is asked again for the rest" {
  with_plan(hour_plan(), () => {
    Peers.rate_limit = :one_a_second
    if each(false, true) {
      Peers.when_busy = FakeResponse { status: 503, headers: [("retry-after", "1")] }
    }

    Peers.lacking["rice"] = 1000
    worker = start_worker(requests: [critical_rice(), from_blue("routine")])
    expect answers_to_first(6, within: 186s).first_items(3)
      == [("rice", 0), ("blanket", 40), ("rice", 0)]
    expect heard(worker.stdout(), "blue").last() == "covered 40"
  })
}

test "a warehouse that's too busy for two calls in three ships what it has" {
  with_plan(hour_plan(), () => {
    Peers.rate_limit = :one_in(3)
    Peers.lacking["rice"] = 1000
    _ = start_worker(requests: [critical_rice(), from_blue("routine")])
    expect answers_to_first(10, within: 310s).has(("blanket", 40))
  })
}

test "a busy warehouse ships an item that it lacked and has since got" {
  with_plan(hour_plan(), () => {
    Peers.rate_limit = :one_a_second
    Peers.lacking = Map.of_pairs([("rice", 1000), ("soap", 1)])
    soap = line("gold", "delta/brook", `"items":{"soap":10}`, "critical")
    _ = start_worker(requests: [critical_rice(), soap])
    expect answers_to_first(12, within: 372s).has(("soap", 10))
  })
}

test "a busy warehouse ships what it has, however many villages it declines" {
  with_plan(hour_plan(), () => {
    Peers.rate_limit = :one_a_second
    for village in hill_villages() { Peers.refusals[("blanket", village)] = 422 }
    hill = hill_villages().map(village => line(village, village, blankets(5), "critical"))
    worker = start_worker(requests: hill + [from_blue("routine")])
    wait(20m)
    expect heard(worker.stdout(), "blue").last() == "covered 40"
  })
}

test "a more urgent need that's merged while a busy warehouse is left alone gets its stock" {
  with_plan(hour_plan(), () => {
    Peers.rate_limit = :one_a_second
    Peers.lacking["rice"] = 1000
    Peers.stock["north"] = 40
    worker = start_worker(requests: [critical_rice(), from_blue("routine")])
    wait(10s)
    expect Peers.calls.size == 2
    ask(worker, "gold", "hill/crag", 40, "critical")
    wait(4m)
    expect orders(with_goods) == ["north: 40/40 critical blanket to hill/crag"]
  })
}

// ## An order that always gets a 404

test "a routine item's 404 doesn't keep a critical one from shipping, if both were lacked" {
  with_plan(hour_plan(), () => {
    Peers.stock["north"] = 0
    worker = start_worker(requests: [
      line("red", "delta/ashford", `"items":{"rice":5}`),
      line("blue", "delta/brook", `"items":{"insulin":5}`, "critical"),
    ])
    wait(10s)
    expect orders()
      == ["north: 0/5 critical insulin to delta/brook", "north: 0/5 routine rice to delta/ashford"]

    Peers.refusals[("rice", "delta/ashford")] = 404
    Peers.restocks[("north", "delta/ashford")] = Deque.of([1000])
    expect answers_to_first(10, within: 310s).has(("insulin", 5))
    expect heard(worker.stdout(), "blue").last() == "covered"
  })
}

test "a routine item's 404 doesn't keep a critical one from shipping, if just that one was lacked" {
  with_plan(hour_plan(), () => {
    Peers.refusals[("blanket", "delta/brook")] = 404
    Peers.lacking["rice"] = 1
    _ = start_worker(requests: [critical_rice(), from_blue("routine")])
    expect answers_to_first(6, within: 186s) == [("rice", 0), ("rice", 10)]
  })
}

test "a routine item's 404 doesn't keep a critical one from shipping, if it was declined twice" {
  with_plan(hour_plan(), () => {
    Peers.refusals[("blanket", "delta/brook")] = 404
    Peers.refusals[("rice", "delta/ashford")] = 422
    worker = start_worker(requests: [critical_rice(), from_blue("routine")])
    wait(15m)
    expect worker.stderr().count("answered 422") == 2

    Peers.refusals.swap_remove(("rice", "delta/ashford"))
    wait(10m)
    expect orders() == ["north: 10/10 critical rice to delta/ashford"]
  })
}

// ## Warehouses whose pauses end together

test "a busy warehouse ships what it has, even if the one before it in the plan is down" {
  with_plan(SamplePlan { ..hour_plan(), warehouses: ["south", "north"] }, () => {
    set_peer("south", :down)
    Peers.rate_limit = :one_a_second
    Peers.lacking["rice"] = 1000
    rice = line("red", "delta/ashford", `"items":{"rice":10}`)
    _ = start_worker(requests: [rice, from_blue()])
    wait(4m)
    expect orders(with_goods) == ["north: 40/40 critical blanket to delta/brook"]
  })
}

type Trouble = down | busy | not_found | empty

fn make_useless(name: Str, trouble: Trouble) {
  match trouble {
    :down => set_peer(name, :down)
    :busy => set_peer(name, :status(429))
    :not_found => set_peer(name, :status(404))
    :empty => Peers.stock[name] = 0
  }
}

test "whatever pauses it, and whatever ails the others, a warehouse gets to ship a critical need" {
  var names: List<Text> = ["south", "east"]
  names.insert(each(0..3), "north")
  with_plan(SamplePlan { ..hour_plan(), warehouses: names }, () => {
    Peers.lacking["rice"] = 1000
    if each(false, true) {
      Peers.rate_limit = :one_a_second
    } else {
      Peers.refusals[("rice", "delta/ashford")] = 404
    }

    rice = line("red", "delta/ashford", `"items":{"rice":10}`)
    _ = start_worker(requests: [rice, from_blue()])
    for name in ["south", "east"] { make_useless(name, each(Trouble.all)) }
    wait(2m)
    expect orders(with_goods) == ["north: 40/40 critical blanket to delta/brook"]
  })
}
