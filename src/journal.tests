import system { FakeDisk, FakeLog }
import ./samples { blankets, ledger_after, line, ordered, received }

with Fs, Disk, FileInfo, FileControl = FakeDisk.new(), Log = FakeLog.new()

fn save_and_lose(saved: [Event], lost: Event) {
  var journal = Journal.open("data")
  for event in saved { journal.record(event) }
  journal.save()
  journal.record(lost)
}

test "what was saved is there after a power cut" {
  events: List<Event> = [received(line("red", "delta", blankets(15))), :merged, ordered("a", 15)]
  save_and_lose(events, :answered("a", 15))
  Disk.restart(0)
  expect Journal.open("data").ledger == ledger_after(events)
}

test "a record that can't be read, or makes no sense, isn't replayed" {
  var ledger = Ledger.new()
  expect not replay(edit ledger, "nonsense")
  expect not replay(edit ledger, bytes.encode(Batch { events: [:answered("a", 1)] }))
}
