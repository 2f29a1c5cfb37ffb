// The rules of earlier editions, which only serve to replay their journals. Those have to mean what
// they did, so none of this may change what it does.
part of backlog

fn Backlog.hand_down_district_only(edit self, source: PlaceId, outer: Demand) {
  proved require source != outer.place and @tally.is_within(outer.place, source)
  claim has_same_orders(old self, self) and has_same_reports(old self, self)

  @hand_down(source, outer.place, @left_to_order(outer))
}

fn Backlog.hand_down_district_first(edit self, source: PlaceId, outer: Demand) {
  proved require source != outer.place and @tally.is_within(outer.place, source)
  claim has_same_orders(old self, self) and has_same_reports(old self, self)

  @hand_down(source, outer.place, @left_to_order(outer))
  if not @has_needs_inside(outer.place) { return }
  for at in 0..@demands.size {
    if @spare(source) <= 0 or @left_to_order(outer) <= 0 { return }
    inner = @demands[at]
    if @tally.is_within(inner.place, outer.place) {
      @hand_down(source, inner.place, min(@left_to_order(inner), @left_to_order(outer)))
    }
  }
}

// How much of `most` a place has beyond its largest merged report, wherever that was delivered.
fn Backlog.any_surplus(self, id: PlaceId, most: Int) -> Int {
  min(most, @covers[id].accepted - @tally.needs.places[id].reported)
}
