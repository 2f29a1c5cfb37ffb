// How much of one item each place needs in one period, given all that has been reported.

// A place's position among the places that have been added.
pub type PlaceId = Size

pub data Place {
  parent: PlaceId?,
  reported: Int = 0,    // the largest report for this very place
  inner_need: Int = 0,  // the total need of the places directly inside it
}

pub fn Place.need(self) -> Int { max(@reported, @inner_need) }

spec fn need_inside(places: [Place], outer: Int) -> Int {
  places.sum(place => if place.parent == outer { max(place.reported, place.inner_need) } else { 0 })
}

pub type Needs { pub readonly places: List<Place> = [] }
  claim every id, place in @places {
    if place.parent is some(parent) { parent < id }
  }
  claim every id, place in @places { place.inner_need == need_inside(@places, id) }

pub fn Needs.new() -> Needs { Needs {} }

pub fn Needs.of(self, id: PlaceId) -> Int {
  // A place needs the larger of its own report and the total of the places directly inside it.
  claim result == max(@places[id].reported, need_inside(@places, id))

  @places[id].need()
}

pub fn Needs.add_place(edit self, parent: PlaceId?) -> PlaceId {
  require (parent else -1) < @places.size
  claim result == old @places.size and @places == old @places + [Place { parent }]

  @places.push(Place { parent })
  @places.size - 1
}

pub fn Needs.report(edit self, id: PlaceId, quantity: Int) {
  require id < @places.size
  claim @places.size == old @places.size

  // Reports for one place are never added together, and they change no other place's report.
  claim @places[id].reported == max(old @places[id].reported, quantity)
  claim every other, place in @places {
    place.parent == (old @places)[other].parent
      and (other == id or place.reported == (old @places)[other].reported)
  }

  // A report never takes a need away.
  claim every other, place in @places { place.need() >= (old @places)[other].need() }

  before = @places[id].need()
  @places[id].reported = max(@places[id].reported, quantity)
  var rise = @places[id].need() - before, next = @places[id].parent
  while next is some(outer) {
    invariant every at, place in @places {
      place.inner_need + (if next == at { rise } else { 0 }) == need_inside(@places, at)
    }

    outer_before = @places[outer].need()
    @places[outer].inner_need += rise
    rise = @places[outer].need() - outer_before
    next = @places[outer].parent
  }
}
