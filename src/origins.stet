// Where the goods that are set aside for each place were delivered. That's as far up as they can go
// once they're freed.
import ./needs { PlaceId }

data Lot { set_aside_for: PlaceId, delivered_to: PlaceId }

pub type Origins { lots: Map<Lot, Int> = Map() }

pub fn Origins.new() -> Origins { Origins {} }

pub fn Origins.add(edit self, place: PlaceId, delivered_to: PlaceId, quantity: Int) {
  if quantity != 0 {
    @lots.get_or_insert(Lot { set_aside_for: place, delivered_to }, 0) += quantity
  }
}

// How much of what's set aside for a place was delivered to one of `sources`.
pub fn Origins.count(self, place: PlaceId, sources: [PlaceId]) -> Int {
  sources.sum(delivered_to => @lots.get(Lot { set_aside_for: place, delivered_to }) else 0)
}

// Passes goods from one place to another, starting with those delivered to the first of `sources`.
pub fn Origins.pass(edit self, from: PlaceId, to: PlaceId, quantity: Int, sources: [PlaceId]) {
  var left = quantity
  for source in sources {
    part = min(left, @count(from, [source]))
    @add(from, source, -part)
    @add(to, source, part)
    left -= part
  }

  if left != 0 { panic("a place only passes on goods that it has") }
}
