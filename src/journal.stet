// Keeps the ledger on disk, as a log of its events.
import bytes { Bytes }
import error
import system
import server/wal
import ./editions { Edition, current_edition }
import ./ledger { Event, Ledger, every_backlog_keeps_charts }

// Events that are saved together, so a crash keeps all of them or none. The first version didn't
// save its edition, so that's the default.
data Batch { events: List<Event> = [], edition: Edition = :by_own_urgency }

Batch is Bytes {
  is_saved = true
  edition as "sharing"
}

pub unique type Journal {
  pub readonly ledger: Ledger,
  log: wal.BlockingLog,
  unsaved: Batch = Batch { edition: current_edition },
}

const log_name = "journal"

// Creates the journal if it's missing. The folder stays locked against other runs until the program
// ends.
pub fn Journal.open(folder: Path) -> Journal {
  // Until the log is ok, a power cut could take back what was replayed.
  claim if succeeds { wal.BlockingLog.is_ok returned true }

  var ledger = Ledger.new()
  log = wal.open_blocking(folder, log_name, record => replay(edit ledger, record))
  if not log.is_ok() {
    fail error.other("the journal can't be made safe, as the disk may be full")
  }

  Journal { ledger, log }
}

pub fn Journal.open_existing(folder: Path) -> Journal {
  wal.read(folder, log_name, _ => true) catch e {
    if system.fs_error_of(e) is some(:missing | :not_folder) {
      fail error.other("there's no journal in {folder}")
    }

    fail e
  }

  Journal.open(folder)
}

fn replay(edit ledger: Ledger, record: [u8]) -> Bool {
  batch = bytes.try_decode<Batch>(record) else return false
  for event in batch.events {
    ledger.apply(event, batch.edition) catch _ { return false }
  }

  true
}

pub spec fn Journal.is_saved(self) -> Bool { @unsaved.events.is_empty() }

// The ledger changes at once, but nobody may hear of the change until `save` has returned.
pub fn Journal.record(edit self, take event: Event) {
  claim if succeeds { @unsaved.events == old @unsaved.events + [event] }
  claim if event is :merged {
    succeeds
  } else {
    every_backlog_keeps_charts(old @ledger.backlogs, @ledger.backlogs)
  }

  @ledger.apply(event, @unsaved.edition)
  @unsaved.events.push(event)
}

// If this fails, the ledger is ahead of the disk, so the program has to stop.
pub fn Journal.save(edit self) {
  claim if succeeds {
    @is_saved() and ((old self).is_saved() or wal.BlockingLog.append returned _)
  }

  claim before wal.BlockingLog.append(_, record) { record == bytes.encode(old @unsaved) }

  if @unsaved.events.is_empty() { return }
  @log.append(bytes.encode(@unsaved))
  @unsaved.events.clear()
}
