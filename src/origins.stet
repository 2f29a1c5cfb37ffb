// Where the accepted goods that each place holds were delivered. That's as far up as they can go
// once they're freed.
import ./needs { PlaceId }

data Lot { holder: PlaceId, delivered_to: PlaceId }

pub type Origins { lots: Map<Lot, Int> = Map() }

pub fn Origins.new() -> Origins { Origins {} }

pub fn Origins.add(edit self, holder: PlaceId, delivered_to: PlaceId, quantity: Int) {
  if quantity != 0 {
    @lots.get_or_insert(Lot { holder, delivered_to }, 0) += quantity
  }
}

// How much of what a place holds was delivered to one of `sources`.
pub fn Origins.count(self, holder: PlaceId, sources: [PlaceId]) -> Int {
  sources.sum(delivered_to => @lots.get(Lot { holder, delivered_to }) else 0)
}

// Passes goods from one place to another, starting with those delivered to the first of `sources`.
pub fn Origins.pass(edit self, from: PlaceId, to: PlaceId, quantity: Int, sources: [PlaceId]) {
  var left = quantity
  for source in sources {
    part = min(left, @count(from, [source]))
    @add(from, source, -part)
    @add(to, source, part)
    left -= part
  }

  if left != 0 { panic("a place only passes on goods that it holds") }
}
