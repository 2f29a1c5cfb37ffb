// What each place needs of one item in one period, set against what's on the way to it.
part proofs/tally

import ./needs { Needs, Place, PlaceId }

pub data Supply {
  lineage: List<PlaceId>,  // the places that contain this one, from the top, and then itself
  direct: Int = 0,         // what's on the way for this very place
}

spec fn supply_within(supplies: [Supply], outer: Int) -> Int {
  supplies.sum(supply => if supply.lineage.has(outer) { supply.direct } else { 0 })
}

pub type Tally { pub readonly needs: Needs = Needs.new(), pub readonly supplies: List<Supply> = [] }
  claim @supplies.size == @needs.places.size
  claim every id, supply in @supplies {
    match @needs.places[id].parent {
      some(parent) => supply.lineage == @supplies[parent].lineage + [id]
      none => supply.lineage == [id]
    }
  }
  claim every id, supply in @supplies {
    every outer in supply.lineage { outer <= id }
  }
  claim every supply in @supplies {
    every j in 0..supply.lineage.size {
      every i in 0..j { supply.lineage[i] < supply.lineage[j] }
    }
  }
  claim every supply in @supplies {
    every outer in supply.lineage {
      every other in 0..@supplies.size {
        @supplies[outer].lineage.has(other) == (other <= outer and supply.lineage.has(other))
      }
    }
  }
  claim every supply in @supplies { supply.direct >= 0 }
  claim every id, place in @needs.places { place.on_the_way == supply_within(@supplies, id) }

pub fn Tally.new() -> Tally { Tally {} }

pub fn Tally.add_place(edit self, parent: PlaceId?) -> PlaceId {
  claim result == old @supplies.size
  claim @needs.places == old @needs.places + [Place { parent }]
  claim @supplies[..result] == old @supplies
    and @supplies.size == result + 1
    and @supplies[result].direct == 0

  id = @needs.add_place(parent)
  var lineage: List<PlaceId> = if parent is some(outer) {
    copy @supplies[outer].lineage
  } else {
    []
  }

  lineage.push(id)
  @supplies.push(Supply { lineage })
  id
}

pub fn Tally.report(edit self, id: PlaceId, quantity: Int) {
  claim @needs.places[id].reported == max(old @needs.places[id].reported, quantity)
  claim @supplies == old @supplies

  @needs.report(id, quantity)
}

// Replaces a place's largest report. What's on the way stays, so it may then have a surplus.
pub fn Tally.restate(edit self, id: PlaceId, quantity: Int) {
  claim needs.only_sets(old @needs.places, @needs.places, id, quantity, (old self).total(id))
  claim @supplies == old @supplies

  @needs.set(id, quantity, @total(id))
}

// What's on the way for a place and all the places inside it.
pub fn Tally.total(self, id: PlaceId) -> Int { @needs.places[id].on_the_way }

pub fn Tally.is_within(self, id: PlaceId, outer: PlaceId) -> Bool {
  @supplies[id].lineage.has(outer)
}

pub fn Tally.is_below(self, id: PlaceId, outer: PlaceId) -> Bool {
  id != outer and @is_within(id, outer)
}

// How much the place needs that isn't on the way to it, or to a place inside it. It's negative if
// the place has a surplus.
pub fn Tally.uncovered(self, id: PlaceId) -> Int {
  claim result == @needs.of(id) - supply_within(@supplies, id)

  @needs.of(id) - @total(id)
}

// The part of what's uncovered that no place inside this one has asked for. It's negative if the
// place has been sent goods that the places inside it have since reported.
pub fn Tally.own_gap(self, id: PlaceId) -> Int {
  @needs.of(id) - @needs.places[id].inner_need - @supplies[id].direct
}

// Cuts a quantity to what can be added for a place without oversupplying it or any place around it.
// Goods that come from `source`, a place around it, already count there and above.
pub fn Tally.fit(self, id: PlaceId, quantity: Int, source: PlaceId? = none) -> Int {
  claim result <= quantity
  claim every outer in @supplies[id].lineage {
    if outer > (source else -1) { result <= @uncovered(outer) }
  }

  // It cuts no more than it has to.
  claim result == quantity or any outer in @supplies[id].lineage {
    outer > (source else -1) and result == @uncovered(outer)
  }

  var fitting = quantity
  for outer in @supplies[id].lineage {
    if outer > (source else -1) { fitting = min(fitting, @uncovered(outer)) }
  }

  fitting
}

// Counts more as on the way for a place. Returns false, and changes nothing, if that would
// oversupply a place.
pub fn Tally.order(edit self, id: PlaceId, quantity: Int) -> Bool {
  require quantity > 0
  claim result
    == every outer in (old @supplies)[id].lineage { quantity <= (old self).uncovered(outer) }
  claim if result { is_adjusted(old self, self, id, quantity) } else { self == old self }

  if @fit(id, quantity) < quantity { return false }
  @adjust(id, quantity)
  true
}

// Whether the only change is to what's on the way for one place.
spec fn is_adjusted(before: Tally, after: Tally, id: PlaceId, change: Int) -> Bool {
  after.supplies.size == before.supplies.size and every other in 0..before.supplies.size {
    (place, supply) = (after.needs.places[other], after.supplies[other])
    supply.lineage == before.supplies[other].lineage
      and supply.direct == before.supplies[other].direct + (if other == id { change } else { 0 })
      and place.parent == before.needs.places[other].parent
      and place.reported == before.needs.places[other].reported
      and place.on_the_way
        == before.total(other) + (if before.is_within(id, other) { change } else { 0 })
  }
}

// Counts more as on the way for a place, or less if `change` is negative.
pub fn Tally.adjust(edit self, id: PlaceId, change: Int) {
  require @supplies[id].direct + change >= 0
  claim is_adjusted(old self, self, id, change)

  lineage = @supplies[id].lineage
  for at, outer in lineage {
    invariant @needs.places.size == @supplies.size
    invariant every other, place in @needs.places {
      before = (old @needs.places)[other]
      place.parent == before.parent
        and place.reported == before.reported
        and place.on_the_way
          == before.on_the_way + if lineage[..at].has(other) { change } else { 0 }
    }

    Place { reported, on_the_way, .. } = @needs.places[outer]
    @needs.set(outer, reported, on_the_way + change)
  }

  @supplies[id].direct += change
}
