// Lemmas for the backlog's claims.
part of backlog

// What's set aside for one place counts there and in the places around it, and nowhere else.
proof fn set_aside_changes(
  supplies: [Supply],
  covers: [Cover],
  new_supplies: [Supply],
  new_covers: [Cover],
  id: Int,
) {
  require 0 <= id < covers.size and supplies.size == covers.size
  require new_supplies.size == covers.size and new_covers.size == covers.size
  require every at in 0..covers.size { new_supplies[at].lineage == supplies[at].lineage }
  require every at in 0..covers.size { at == id or new_covers[at].direct == covers[at].direct }
  claim every outer in 0..covers.size {
    set_aside_within(new_supplies, new_covers, outer)
      == set_aside_within(supplies, covers, outer)
        + if supplies[id].lineage.has(outer) {
          new_covers[id].direct - covers[id].direct
        } else {
          0
        }
  }
}

proof fn new_place_has_nothing(
  supplies: [Supply],
  covers: [Cover],
  new_supplies: [Supply],
  new_covers: [Cover],
) {
  require supplies.size == covers.size and new_supplies.size == covers.size + 1
  require new_supplies[..covers.size] == supplies and new_covers == covers + [Cover {}]
  require every supply in supplies { not supply.lineage.has(covers.size) }
  claim every outer in 0..covers.size {
    set_aside_within(new_supplies, new_covers, outer) == set_aside_within(supplies, covers, outer)
  }

  claim set_aside_within(new_supplies, new_covers, covers.size) == 0
}

// No place is inside two separate places, so their promises count each unit at most once.
proof fn promised_adds_up(backlog: Backlog, places: [Text]) {
  require are_separate(places)
  claim places.sum(place => backlog.promised(place))
    == range_list(0, backlog.covers.size).sum(id => set_aside_if_in(backlog, id, places))

  if places.last() is some(last) {
    rest = places[..places.size - 1]
    promised_adds_up(backlog, rest)
    prove backlog.promised(last)
      == range_list(0, backlog.covers.size).sum(id => set_aside_if_in(backlog, id, [last]))
    prove every id in 0..backlog.covers.size {
      set_aside_if_in(backlog, id, places)
        == set_aside_if_in(backlog, id, rest) + set_aside_if_in(backlog, id, [last])
    }
  }
}

spec fn set_aside_if_in(backlog: Backlog, id: Int, places: [Text]) -> Int {
  if backlog.names.get(id) is some(name) and places.any(place => plan.is_within(name, place)) {
    backlog.covers[id].direct
  } else {
    0
  }
}
