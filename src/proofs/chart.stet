// Lemmas for the claims about charts.
part of backlog

// What `can_reach` comes to, by place ids.
proof fn route_needs_open_place(backlog: Backlog, id: PlaceId, access: Access) {
  require id < backlog.names.size and backlog.can_reach(backlog.names[id], access)
  claim (not access.is_looking_ahead and access.allows(backlog.names[id]))
    or (access.is_cut_off(backlog.names[id]) and any outer in backlog.tally.supplies[id].lineage {
      outer != id and backlog.has_report(outer) and not access.is_closed(backlog.names[outer])
    })
}

pub proof fn no_place_is_cut_off(access: Access) {
  require access.rules_out_detours()
  claim every place: Text { not access.is_cut_off(place) }
}

proof fn nothing_goes_out_of_reach(
  backlog: Backlog,
  chart: Chart,
  access: Access,
  outer: PlaceId,
  inner: Demand,
) {
  require backlog.matches_chart(chart, access.declines) and outer < backlog.names.size
  require max(access.uptime, 0s)
    < if access.rules_out_detours() {
      chart.no_direct_route_until.get(outer) else 0s
    } else {
      chart.no_route_until.get(outer) else 0s
    }

  require backlog.demands.has(inner) and backlog.tally.is_within(inner.place, outer)
  claim not backlog.is_orderable(inner, access)

  id = inner.place
  if backlog.is_orderable(inner, access) {
    prove backlog.tally.total(id) >= 0
    prove backlog.has_report(id)
    prove backlog.is_surveyed(chart, outer)
    prove every at, name in backlog.names { chart.declined_until[at] == access.declines.get(name) }
    prove access.is_closed(backlog.names[id])
    route_needs_open_place(backlog, id, access)
    if access.rules_out_detours() {
      no_place_is_cut_off(access)
    } else {
      prove every other in backlog.tally.supplies[id].lineage {
        backlog.tally.is_within(other, outer) or backlog.tally.is_within(outer, other)
      }

      prove every other in backlog.tally.supplies[id].lineage {
        if backlog.has_report(other) { access.is_closed(backlog.names[other]) }
      }
    }
  }
}

spec fn Backlog.chart_shows_detour(self, chart: Chart, uptime: Duration) -> Bool {
  any outer, ids in chart.within {
    chart.takers.has(outer)
      and chart.declined_until.get(outer) is some(entry)
      and not (entry is some(until) and uptime < until)
      and any id in ids {
        id != outer
          and chart.declined_until.get(id) is some(some(_))
          and @tally.needs.places.get(id) is some(place)
          and place.need() > place.inner_need + @tally.supplies[id].direct
      }
  }
}

proof fn detour_is_charted(backlog: Backlog, chart: Chart, declines: Declines, uptime: Duration) {
  require backlog.matches_chart(chart, declines) and backlog.has_detour(declines, uptime)
  claim backlog.chart_shows_detour(chart, uptime)

  prove backlog.has_outline(chart)
  prove every id, name in backlog.names {
    chart.declined_until[id] == declines.get(name) and backlog.is_surveyed(chart, id)
  }

  prove every id, name in backlog.names {
    every outer in backlog.tally.supplies[id].lineage {
      chart.within[outer].has(id)
        and if declines.has(name) and outer != id and backlog.has_report(outer) {
          chart.takers.has(outer)
        }
    }
  }
}

// An item is only kept back for a declined place that has a detour.
pub proof fn nothing_waits_ahead(backlog: Backlog, ahead: Access) {
  require ahead.is_looking_ahead
  require ahead.rules_out_detours() or not backlog.has_detour(ahead.declines, ahead.uptime)
  claim every urgency: Urgency { not backlog.is_waiting_above(urgency, ahead) }
  claim every place: Text { not backlog.would_crowd_out(place, ahead) }

  if ahead.rules_out_detours() { no_place_is_cut_off(ahead) }
  prove every demand in backlog.demands {
    if backlog.is_orderable(demand, ahead) { false }
  } by {
    route_needs_open_place(backlog, demand.place, ahead)
  }

  waiting_is_servable(backlog, ahead)
}

// Only a merge changes what a chart is made from.
pub proof fn charts_still_fit(before: Backlog, after: Backlog) {
  require has_same_places(before, after) and has_same_standing(before, after)
  claim keeps_charts(before, after)

  prove every id, name in before.names {
    before.reported(name) == after.reported(name) and before.has_report(id) == after.has_report(id)
  }

  prove every id, name in before.names {
    every outer, other in before.names {
      before.tally.is_within(id, outer) == plan.is_within(name, other)
        and after.tally.is_within(id, outer) == plan.is_within(name, other)
    }
  }
}
