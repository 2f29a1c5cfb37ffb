// A warehouse's 422s, laid out by one backlog's place ids. Each order means going past all the
// declined needs that are ahead of it in the queue, and there's no time to look each up by name.
//
// An area is a place and all the places inside it. A detour is a delivery by way of a place around
// the one that needs the goods. There are three shortcuts, and the quickest comes first:
// - `out_of_reach` passes over an area in one comparison, if 422s stand on every route into it.
// - `has_nothing_to_order_in_area` is for the other areas, and looks at each place in one. It saves
//   searching the queue when a route is open, but no place that it leads to has an order to make.
// - `may_have_detour` saves asking whether to keep an item back.
// Each only skips work that would find nothing, so the result is the same with no chart.
part of backlog

// A chart has to be made again after a merge, and marked with each 422. An empty one says nothing.
pub type Chart {
  within: List<List<PlaceId>> = [],  // each place, and those inside it
  declined_until: List<Duration?> = [],
  // Until when 422s stand for a place and for each inside it that has a report, or else 0. Goods
  // for that area could still take a detour.
  no_direct_route_until: List<Duration> = [],
  // Until when they also stand for each place around it that has a report, so there's no detour.
  no_route_until: List<Duration> = [],
  takers: Set<PlaceId> = Set(),  // the places with a report that are around a declined one
}

pub const no_chart = Chart {}

pub fn Backlog.chart(self, declines: Declines) -> Chart {
  claim @matches_chart(result, declines)

  size = @names.size
  var chart = Chart {
    within: @places_within(),
    declined_until: @names.map(name => declines.get(name)),
    no_direct_route_until: List.filled(size, 0s),
    no_route_until: List.filled(size, 0s),
  }

  for id in 0..size {
    invariant every other in 0..id { @is_surveyed(chart, other) }

    @survey(edit chart, id)
  }

  chart
}

fn Backlog.places_within(self) -> List<List<PlaceId>> {
  claim result.size == @names.size and every outer, ids in result {
    every id: PlaceId {
      ids.has(id) == (id < @names.size and @tally.is_within(id, outer))
    }
  }

  var within = List.filled(@names.size, List<PlaceId>())
  for id, supply in @tally.supplies {
    invariant within.size == @names.size and every outer, ids in within {
      every it: PlaceId { ids.has(it) == (it < id and @tally.is_within(it, outer)) }
    }

    for at, outer in supply.lineage {
      invariant within.size == @names.size and every other, ids in within {
        every it: PlaceId {
          ids.has(it)
            == if it == id {
              supply.lineage[..at].has(other)
            } else {
              it < id and @tally.is_within(it, other)
            }
        }
      }

      within[outer].push(id)
    }
  }

  within
}

// Brings a chart up to date with a new 422 for this place.
pub fn Backlog.mark(self, edit chart: Chart, declines: Declines, place: Str) {
  proved require @matches_chart_but_for(chart, declines, place)
  claim @matches_chart(chart, declines)

  prove @has_outline(chart)
  prove every other, name in @names {
    @is_surveyed(chart, other)
      and (name == place or chart.declined_until[other] == declines.get(name))
  }

  id = @ids.get(place) else return
  chart.declined_until[id] = declines.get(place)
  related = @tally.supplies[id].lineage + chart.within[id]
  for at, other in related {
    invariant @has_outline(chart)
    invariant every it, name in @names { chart.declined_until[it] == declines.get(name) }
    invariant every it in 0..@names.size { @is_surveyed(chart, it) or related[at..].has(it) }

    @survey(edit chart, other)
  }
}

fn Backlog.has_report(self, id: PlaceId) -> Bool { @tally.needs.places[id].reported > 0 }

fn Backlog.survey(self, edit chart: Chart, id: PlaceId) {
  proved require id < @names.size and @has_outline(chart)
  claim @has_outline(chart) and @is_surveyed(chart, id)
  claim every other in 0..@names.size {
    if @is_surveyed(old chart, other) { @is_surveyed(chart, other) }
  }

  lineage = @tally.supplies[id].lineage
  until = chart.declined_until[id] else 0s
  chart.no_direct_route_until[id] = @first_lapse(chart, chart.within[id], until)
  chart.no_route_until[id] = @first_lapse(chart, lineage, chart.no_direct_route_until[id])
  if chart.declined_until[id] is none { return }
  for outer in lineage {
    if outer != id and @has_report(outer) { chart.takers.add(outer) }
  }
}

fn Backlog.first_lapse(self, chart: Chart, ids: [PlaceId], latest: Duration) -> Duration {
  claim result <= max(latest, 0s) and every id in ids {
    if @has_report(id) { chart.lasts(id, result) }
  }

  var first = latest
  for id in ids {
    if @has_report(id) { first = min(first, chart.declined_until[id] else return 0s) }
  }

  first
}

// The areas that have no route in, in a form that's quick to test.
data OutOfReach { until: [Duration], uptime: Duration }

fn Backlog.out_of_reach(self, chart: Chart, access: Access) -> OutOfReach {
  proved require @matches_chart_if_any(chart, access)
  claim every demand in @demands {
    if result.has(demand.place) { not @can_serve(demand, access) }
  }

  // If no detour would be allowed, it makes no difference whether the places around are open.
  until = if access.rules_out_detours() {
    chart.no_direct_route_until[..]
  } else {
    chart.no_route_until[..]
  }

  out_of_reach = OutOfReach { until, uptime: max(access.uptime, 0s) }
  prove every outer in @demands {
    every inner in @demands {
      if out_of_reach.has(outer.place) and @tally.is_within(inner.place, outer.place) {
        not @is_orderable(inner, access)
      }
    }
  } by {
    nothing_goes_out_of_reach(self, chart, access, outer.place, inner)
  }

  out_of_reach
}

inline fn OutOfReach.has(self, id: PlaceId) -> Bool { id < @until.size and @uptime < @until[id] }

fn Chart.stands(self, id: PlaceId, uptime: Duration) -> Bool {
  @declined_until[id] is some(until) and uptime < until
}

// Whether the chart shows that nothing can be ordered for this very place.
fn Backlog.has_nothing_to_order_at(self, id: PlaceId, access: Access, chart: Chart) -> Bool {
  proved require id < @names.size and @matches_chart(chart, access.declines)
  claim every demand in @demands {
    if result and demand.place == id { not @is_orderable(demand, access) }
  }

  is_declined = chart.declined_until[id] is not none
  if access.is_looking_ahead or chart.stands(id, access.uptime) {
    not is_declined or @tally.own_gap(id) <= 0 or @destination(id, access) is none
  } else {
    (is_declined and access.scope is :untried) or @tally.own_gap(id) <= 0
  }
}

// Whether the chart shows that nothing can be ordered for any place in an area.
fn Backlog.has_nothing_to_order_in_area(
  self,
  outer: PlaceId,
  access: Access,
  chart: Chart,
) -> Bool {
  proved require outer < @names.size and @matches_chart_if_any(chart, access)
  claim every demand in @demands {
    if result and @tally.is_within(demand.place, outer) { not @is_orderable(demand, access) }
  }

  ids = chart.within.get(outer) else return false
  prove @has_outline(chart)
  out_of_reach = @out_of_reach(chart, access)
  ids.all(id => out_of_reach.has(id) or @has_nothing_to_order_at(id, access, chart))
}

// Whether a declined place has a need that might be met by way of another. It's true whenever the
// claims' `has_detour` is, and goes by the chart in place of the names.
pub fn Backlog.may_have_detour(self, chart: Chart, uptime: Duration) -> Bool {
  claim every declines: Declines {
    if @matches_chart(chart, declines) and @has_detour(declines, uptime) { result }
  }

  prove every declines: Declines {
    if @matches_chart(chart, declines) and @has_detour(declines, uptime) {
      @chart_shows_detour(chart, uptime)
    }
  } by {
    detour_is_charted(self, chart, declines, uptime)
  }

  chart.takers.any(outer => {
    not chart.stands(outer, uptime) and chart.within[outer].any(id => {
      id != outer and chart.declined_until[id] is not none and @tally.own_gap(id) > 0
    })
  })
}
