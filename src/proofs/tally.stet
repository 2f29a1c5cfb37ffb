// Lemmas about the tally's tree.
part of tally

// What a place needs is part of what every place around it needs.
pub proof fn need_reaches_up(tally: Tally, id: PlaceId, outer: PlaceId) {
  require id < tally.supplies.size and id != outer and tally.supplies[id].lineage.has(outer)
  claim tally.needs.places[outer].inner_need >= tally.needs.places[id].need()
  decreases id

  prove every at, place in tally.needs.places { place.counts_for() >= tally.total(at) >= 0 }

  if tally.needs.places[id].parent is some(parent) and parent != outer {
    need_reaches_up(tally, parent, outer)
  }
}

// Whether neither this place nor any around it has all that it needs.
pub spec fn has_room_at(tally: Tally, id: Int) -> Bool {
  0 <= id < tally.supplies.size and every outer in tally.supplies[id].lineage {
    tally.total(outer) < tally.needs.places[outer].need()
  }
}

// What's uncovered at a place is its own, or that of a place directly inside it, and so on down.
pub proof fn some_place_can_order(tally: Tally, id: PlaceId) {
  require has_room_at(tally, id)
  claim any at, place in tally.needs.places {
    has_room_at(tally, at) and place.reported > place.inner_need + tally.supplies[at].direct
  }

  decreases tally.supplies.size - id

  places = tally.needs.places
  ids = range_list(0, places.size)
  if ids.first_where(at => places[at].parent == id and tally.total(at) < places[at].need())
      is some(inner) {
    some_place_can_order(tally, inner)
  } else {
    total_splits(tally, id, places.size)

    // Every place directly inside is covered, so each counts for just what's on the way to it.
    prove places[id].inner_need <= ids.sum(at => if places[at].parent == id {
      supply_within(tally.supplies[..places.size], at)
    } else {
      0
    })
  }
}

// Whatever surplus its neighbors have, a district has room for all that a village still needs, less
// what's on the way for the district itself.
pub proof fn no_surplus_blocks_a_neighbor(tally: Tally, id: PlaceId, outer: PlaceId) {
  require id < tally.supplies.size and tally.needs.places[id].parent == outer
  claim tally.needs.places[outer].need() - tally.total(outer)
    >= tally.needs.places[id].need() - tally.total(id) - tally.supplies[outer].direct

  places = tally.needs.places
  ids = range_list(0, places.size)
  total_splits(tally, outer, places.size)
  prove places[outer].inner_need
    >= ids.sum(at => if at == id { places[id].need() - tally.total(id) } else { 0 })
      + ids.sum(at => if places[at].parent == outer {
        supply_within(tally.supplies[..places.size], at)
      } else {
        0
      })
}

// A place's total is its own supply plus the totals of the places directly inside it. This counts
// the first `count` places' supplies.
proof fn total_splits(tally: Tally, id: PlaceId, count: Size) {
  require id < tally.supplies.size and count <= tally.supplies.size
  claim supply_within(tally.supplies[..count], id)
    == (if id < count { tally.supplies[id].direct } else { 0 })
      + range_list(0, tally.needs.places.size).sum(at => {
        if tally.needs.places[at].parent == id {
          supply_within(tally.supplies[..count], at)
        } else {
          0
        }
      })

  decreases count

  if count > 0 {
    total_splits(tally, id, count - 1)
    is_in_one_village(tally, id, count - 1, tally.supplies[count - 1].direct)
    prove every at in 0..tally.needs.places.size {
      supply_within(tally.supplies[..count], at)
        == supply_within(tally.supplies[..count - 1], at)
          + if tally.supplies[count - 1].lineage.has(at) {
            tally.supplies[count - 1].direct
          } else {
            0
          }
    }
  }
}

// A place that's inside another is in just one of the places directly inside that one.
proof fn is_in_one_village(tally: Tally, outer: PlaceId, id: PlaceId, amount: Int) {
  require id < tally.supplies.size
  claim range_list(0, tally.needs.places.size).sum(at => {
    if tally.needs.places[at].parent == outer and tally.supplies[id].lineage.has(at) {
      amount
    } else {
      0
    }
  }) == if id != outer and tally.supplies[id].lineage.has(outer) { amount } else { 0 }

  decreases id

  if tally.needs.places[id].parent is some(parent) {
    is_in_one_village(tally, outer, parent, amount)
  }
}
