// How much of one item each place needs in one period, given the reports that stand.

// A place's position among the places that have been added.
pub type PlaceId = Size

pub data Place {
  parent: PlaceId?,
  reported: Int = 0,    // the largest report for this very place
  inner_need: Int = 0,  // the total that the places directly inside it count for
  on_the_way: Int = 0,  // to it and all the places inside it
}

pub fn Place.need(self) -> Int { max(@reported, @inner_need) }

// A surplus can't leave its place. If the district's total left it out, it would seem to meet the
// neighbors' needs.
pub fn Place.counts_for(self) -> Int { max(@need(), @on_the_way) }

spec fn need_inside(places: [Place], outer: Int) -> Int {
  places.sum(place => if place.parent == outer {
    max(max(place.reported, place.inner_need), place.on_the_way)
  } else {
    0
  })
}

pub type Needs { pub readonly places: List<Place> = [] }
  claim every id, place in @places {
    if place.parent is some(parent) { parent < id }
  }
  claim every id, place in @places { place.inner_need == need_inside(@places, id) }

pub fn Needs.new() -> Needs { Needs {} }

pub fn Needs.of(self, id: PlaceId) -> Int {
  // A place needs the larger of its own report and the total of the places directly inside it.
  claim result == max(@places[id].reported, need_inside(@places, id))

  @places[id].need()
}

pub fn Needs.add_place(edit self, parent: PlaceId?) -> PlaceId {
  require (parent else -1) < @places.size
  claim result == old @places.size and @places == old @places + [Place { parent }]

  @places.push(Place { parent })
  @places.size - 1
}

pub fn Needs.report(edit self, id: PlaceId, quantity: Int) {
  spec place = (old @places)[id]

  require id < @places.size

  // Reports for one place are never added together, and they change no other place's report.
  claim only_sets(old @places, @places, id, max(place.reported, quantity), place.on_the_way)

  // A report never takes a need away.
  claim every other, it in @places { it.need() >= (old @places)[other].need() }

  @set(id, max(@places[id].reported, quantity), @places[id].on_the_way)
}

// Whether one place has been given these figures, and the others have kept theirs.
pub spec fn only_sets(
  before: [Place],
  after: [Place],
  id: Int,
  reported: Int,
  on_the_way: Int,
) -> Bool {
  after.size == before.size and every other, place in after {
    place.parent == before[other].parent
      and place.reported == (if other == id { reported } else { before[other].reported })
      and place.on_the_way == (if other == id { on_the_way } else { before[other].on_the_way })
  }
}

pub fn Needs.set(edit self, id: PlaceId, reported: Int, on_the_way: Int) {
  require id < @places.size
  claim only_sets(old @places, @places, id, reported, on_the_way)
  claim if reported >= old @places[id].reported and on_the_way >= old @places[id].on_the_way {
    every other, place in @places { place.need() >= (old @places)[other].need() }
  }

  before = @places[id].counts_for()
  @places[id].reported = reported
  @places[id].on_the_way = on_the_way
  var rise = @places[id].counts_for() - before, next = @places[id].parent
  while rise != 0 and next is some(outer) {
    invariant every at, place in @places {
      place.inner_need + (if next == at { rise } else { 0 }) == need_inside(@places, at)
    }

    outer_before = @places[outer].counts_for()
    @places[outer].inner_need += rise
    rise = @places[outer].counts_for() - outer_before
    next = @places[outer].parent
  }
}
