import codec
import random
import system { FakeDisk, FakeLog }
import ./ledger { Order, Subject }
import ./backlog { Urgency }
import ./plan
import ./samples { blankets, ledger_after, line, ordered, received, reported }

with Fs, Disk, FileInfo, FileControl = FakeDisk.new(), Log = FakeLog.new()

// Returns the ledger as it was when it was saved.
fn save_and_lose(saved: [Event], lost: Event) -> Ledger {
  var journal = Journal.open("data")
  for batch in saved.chunks(3) {
    for event in batch { journal.record(event) }
    journal.save()
  }

  ledger = copy journal.ledger
  journal.record(lost)
  ledger
}

test "what was saved is there after a power cut" {
  events: List<Event> = [received(line("red", "delta", blankets(15))), :merged, ordered("a", 15)]
  _ = save_and_lose(events, :answered("a", 15))
  Disk.restart(0)
  expect Journal.open("data").ledger == ledger_after(events)
}

// Returns the disk of a worker that was killed this many changes into saving an order.
fn disk_after_kill(changes: Int, failing_syncs: Int) -> FakeDisk {
  var disk = FakeDisk.new()
  with Fs, Disk, FileInfo, FileControl = edit disk {
    var journal = Journal.open("data")
    journal.record(received(line("red", "delta", blankets(15))))
    journal.record(:merged)
    journal.save()

    // A failed sync loses whole blocks, so the record has to be long.
    journal.record(ordered("a".repeat(9000), 15))
    Fs.snapshot_at = changes
    Fs.failing_syncs = failing_syncs
    journal.save() catch _ {}
  }

  var left = disk.at_snapshot()
  left.kill_process()
  left.failing_syncs = 0
  left
}

// A restarted worker repeats its unanswered orders at once, without saving anything first.
test "a journal only opens with what a power cut can't take back, and opens if there's room" {
  var disk = disk_after_kill(each(0..5), each(0, 1))
  is_full = each(false, true)
  room = disk.free_bytes
  if is_full { disk.free_bytes = 0 }
  with Fs, Disk, FileInfo, FileControl = edit disk {
    opened = Journal.open("data") catch _ {
      expect is_full
      return
    }

    Disk.restart(0)
    Fs.free_bytes = room
    expect Journal.open("data").ledger.unanswered.size == opened.ledger.unanswered.size
  }
}

test "a record that can't be read, or makes no sense, isn't replayed" {
  var ledger = Ledger.new()
  expect not replay(edit ledger, "nonsense")
  expect not replay(edit ledger, bytes.encode(Batch { events: [:answered("a", 1)] }))
}

// A record as the first version saved it. The province p was sent 100 blankets. Then p/d reported
// 50 as critical, p/d/a 50 as routine and p/dd 100 as urgent, and the order "b" was made for p/d/a.
const first_version: List<Text> = [
  "815cf16ac11e3682f60918376247626c616e6b6574186487f701f609d85dcddef1dfd7ea2afa606247626c61",
  "6e6b65741864413142773143726564c0355a4170c049a3c1df4e86d85d537755bcaac4d7ea2afa416182deac",
  "cdde47626c616e6b6574427731456e6f7274681864c0355a4170c2dee841611864c2189e0082802aa4cd1864",
  "c0b470c11e3682f60918376247626c616e6b6574183287f701f609d85dcddef1dfd7ea2afa606247626c616e",
  "6b65741832413142773144626c7565c0dc5243702f64c11e3682f60918376247626c616e6b6574183287f701",
  "f609d85dcddef1dfd7ea2afa606247626c616e6b65741832413142773145677265656ec0355a45702f642f61",
  "c11e3682f60918376247626c616e6b6574186487f701f609d85dcddef1dfd7ea2afa606247626c616e6b6574",
  "1864413142773144676f6c64c0432144702f6464c049a3c1df4e86d85d537755bcaac4d7ea2afa416282deac",
  "cdde47626c616e6b6574427731456e6f7274681832c0dc5245702f642f61",
]

// How goods are shared isn't saved, so a change to it could take back what a team was promised.
test "a journal from the first version still means what it did" {
  var ledger = Ledger.new()
  expect replay(edit ledger, codec.from_hex(first_version.join("")) else panic("it's hex"))
  subject = Subject { item: "blanket", period: "w1" }
  expect ["p", "p/d", "p/dd"].map(place => ledger.cover(subject, place).accepted) == [100, 0, 100]
  expect ledger.unanswered.keys() == ["b"] and ledger.told[0]?.status == :covered
}

test "new records are shared out by the district's urgency, both now and when they're replayed" {
  events: List<Event> = [
    reported("delta", 100, :routine),
    :merged,
    ordered("a", 100),
    reported("delta/d", 50, :critical),
    reported("delta/d/a", 50, :routine),
    reported("delta/e", 100, :urgent),
  ] + each([Event.merged, :answered("a", 100)], [Event.answered("a", 100), :merged])
  expect save_and_lose(events, :merged) == Journal.open("data").ledger
  subject = Subject { item: "blanket", period: "w1" }
  expect Journal.open("data").ledger.cover(subject, "delta/d/a").accepted == 50
}

test "a record is replayed by the rule of sharing that it was made under" {
  events: List<Event> = [
    reported("delta", 90, :routine),
    :merged,
    ordered("a", 90),
    :answered("a", 90),
    reported("delta/d", 50, :critical),
    reported("delta/d", 200, :routine),
    reported("delta/d/a", 40, :critical),
    reported("delta/e", 40, :urgent),
    :merged,
  ]
  (edition, shares) = each(
    (Edition.by_district_urgency, [90, 0]),
    (Edition.villages_first, [50, 40]),
    (current_edition, [50, 40]),
  )
  var ledger = Ledger.new()
  expect replay(edit ledger, bytes.encode(Batch { events, edition }))
  subject = Subject { item: "blanket", period: "w1" }
  expect ["delta/d", "delta/e"].map(place => ledger.cover(subject, place).accepted) == shares
  expect (ledger == ledger_after(events)) == (edition is not :by_district_urgency)
}

test "a journal from the second version opens when a later order relies on its shares" {
  subject = Subject { item: "blanket", period: "w1" }
  order = Order {
    id: "b",
    warehouse: "north",
    subject,
    place: "p/e",
    quantity: 50,
    urgency: :urgent,
  }

  events: List<Event> = [
    reported("p", 100, :routine),
    :merged,
    :ordered(Order { ..order, id: "a", place: "p", quantity: 100, urgency: :routine }),
    :answered("a", 100),
    reported("p/d", 50, :critical),
    reported("p/d/a", 50, :routine),
    reported("p/e", 100, :urgent),
    :merged,
    :ordered(order),
    :answered("b", 0),
  ]
  var ledger = Ledger.new()
  expect replay(edit ledger, bytes.encode(Batch { events, edition: :by_district_urgency }))
  expect ["p/d", "p/d/a", "p/e"].map(place => ledger.cover(subject, place).accepted) == [50, 50, 50]
}

// What a drawn history has, beside reports, merges, orders and answers.
table Extras  | choices: Int {
  nothing     | 8
  withdrawals | 9
  detours_too | 11  // Orders go by way of a place around their own, and withdrawals are commoner.
}

// Applies a drawn history, whose orders don't depend on the queue, and mixes every place's shares
// after each step into `digest`. The digests below are for just these draws.
fn mix_in_drawn_shares(edit digest: Int, seed: u64, edition: Edition, extras: Extras) {
  places = ["p", "p/d", "p/d/a", "p/d/a/x", "p/d/b", "p/e", "p/e/a"]
  subject = Subject { item: "blanket", period: "w1" }
  var ledger = Ledger.new(), rng = random.new(seed)
  for step in 0..60 {
    // The goods go to the top at first, so that later reports have some to share.
    place = places[rng.below(min(1 + step / 4, places.size))]
    quantity = 1 + rng.below(160 >> place.count("/"))
    urgency = Urgency.all[rng.below(3)]
    id = "{step}"
    around = plan.lineage(place)
    by_way_of: Text? = if extras is :detours_too and around.size > 1 {
      around[rng.below(around.size - 1)]
    } else {
      none
    }

    event: Event = match rng.below(extras.choices) {
      0..=2 => reported(place, quantity, urgency)
      3 => :merged
      4..=5 =>
        :ordered(Order { id, warehouse: "north", subject, place, quantity, urgency, by_way_of })
      8..=10 => :withdrawn(rng.below(ledger.reports.size + 1))
      else => {
        order = copy (ledger.unanswered.values().first() else continue)
        :answered(order.id, [0, order.quantity / 2, order.quantity, order.quantity][rng.below(4)])
      }
    }

    ledger.apply(event, edition) catch _ { continue }
    for cover in places.map(it => ledger.cover(subject, it)) {
      digest = ((digest * 1009 + cover.accepted) * 1009 + cover.from_above) % 1_000_000_007
    }
  }
}

// Each digest came from the last version that shared by that rule, so none may ever be updated. To
// share in another way, add a case to Edition, and a row here.
table shares_digest(edition: Edition) -> Int {
  :by_own_urgency      => 765053802
  :by_district_urgency => 562946469
  :villages_first      => 983187794
  :keeping_from_above  => 983187794
}

test "every rule of sharing gives exactly the shares that it gave when it was in use" {
  edition = each(Edition.all)
  var digest = 0
  for seed in 0..1000 {
    mix_in_drawn_shares(edit digest, u64(seed), edition, :nothing)
  }

  expect digest == shares_digest(edition)
}

// None of these may ever be updated either. The rules before these two had no withdrawals. Only
// the histories with detours free goods while a request for them is being held.
test "every rule since withdrawals began frees exactly the goods that it did when it was in use" {
  (edition, extras, expected) = each(
    (Edition.villages_first, Extras.withdrawals, 57062254),
    (:villages_first, :detours_too, 971971823),
    (:keeping_from_above, :withdrawals, 858331132),
    (:keeping_from_above, :detours_too, 198335678),
  )
  var digest = 0
  for seed in 0..3000 { mix_in_drawn_shares(edit digest, u64(seed), edition, extras) }
  expect digest == expected
}
