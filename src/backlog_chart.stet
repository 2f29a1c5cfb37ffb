// A warehouse's 422s, laid out by one backlog's place ids. Each order means going past all the
// declined needs that are ahead of it in the queue, and there's no time to look each up by name.
part of backlog

// A chart has to be made again after a merge, and marked with each 422. An empty one says nothing.
pub type Chart {
  within: List<List<PlaceId>> = [],  // each place, and those inside it
  declined_until: List<Duration?> = [],
  // Until when a 422 stands for a place, and for each inside it that has a report, or else 0.
  shut_until: List<Duration> = [],
  // The same, but also for each around it that has a report.
  sealed_until: List<Duration> = [],
  takers: Set<PlaceId> = Set(),  // the places with a report that are around a declined one
}

pub const no_chart = Chart {}

pub fn Backlog.chart(self, declines: Declines) -> Chart {
  size = @names.size
  var within = List.filled(size, List<PlaceId>())
  for id, supply in @tally.supplies {
    for outer in supply.lineage { within[outer].push(id) }
  }

  var chart = Chart {
    within,
    declined_until: @names.map(name => declines.get(name)),
    shut_until: List.filled(size, 0s),
    sealed_until: List.filled(size, 0s),
  }

  for id in 0..size { @survey(edit chart, id) }
  chart
}

// Brings a chart up to date with a new 422 for this place.
pub fn Backlog.mark(self, edit chart: Chart, place: Str, until: Duration) {
  id = @ids.get(place) else return
  chart.declined_until[id] = until
  for other in @tally.supplies[id].lineage + chart.within[id] { @survey(edit chart, other) }
}

fn Backlog.has_report(self, id: PlaceId) -> Bool { @tally.needs.places[id].reported > 0 }

fn Backlog.survey(self, edit chart: Chart, id: PlaceId) {
  until = chart.declined_until[id] else return
  lineage = @tally.supplies[id].lineage
  chart.shut_until[id] = @first_lapse(chart, chart.within[id], until)
  chart.sealed_until[id] = @first_lapse(chart, lineage, chart.shut_until[id])
  for outer in lineage {
    if outer != id and @has_report(outer) { chart.takers.add(outer) }
  }
}

fn Backlog.first_lapse(self, chart: Chart, ids: [PlaceId], latest: Duration) -> Duration {
  var first = latest
  for id in ids {
    if @has_report(id) { first = min(first, chart.declined_until[id] else return 0s) }
  }

  first
}

// The places that goods can't reach, nor any inside them, in a form that's quick to test.
data Barriers { until: [Duration], uptime: Duration }

fn Chart.barriers(self, access: Access) -> Barriers {
  until = if access.has_holdout() { @shut_until[..] } else { @sealed_until[..] }
  Barriers { until, uptime: max(access.uptime, 0s) }
}

inline fn Barriers.has(self, id: PlaceId) -> Bool { id < @until.size and @uptime < @until[id] }

fn Chart.stands(self, id: PlaceId, uptime: Duration) -> Bool {
  @declined_until[id] is some(until) and uptime < until
}

// Whether the chart shows that nothing can be ordered for this very place.
fn Backlog.is_dead_end(self, id: PlaceId, access: Access, chart: Chart) -> Bool {
  is_declined = chart.declined_until[id] is not none
  if access.is_looking_ahead or chart.stands(id, access.uptime) {
    not is_declined or @tally.own_gap(id) <= 0 or @destination(id, access) is none
  } else {
    (is_declined and access.is_untried_only) or @tally.own_gap(id) <= 0
  }
}

// Whether the chart shows that nothing can be ordered for a place, or for any inside it.
fn Backlog.is_blocked(self, outer: PlaceId, access: Access, chart: Chart) -> Bool {
  ids = chart.within.get(outer) else return false
  barriers = chart.barriers(access)
  ids.all(id => barriers.has(id) or @is_dead_end(id, access, chart))
}

// Whether a declined place has a need that might be met by way of another.
pub fn Backlog.has_detour(self, chart: Chart, uptime: Duration) -> Bool {
  chart.takers.any(outer => {
    not chart.stands(outer, uptime) and chart.within[outer].any(id => {
      id != outer and chart.declined_until[id] is not none and @tally.own_gap(id) > 0
    })
  })
}
