// Keeps each warehouse's charts up to date with its 422s and with the ledger. They only save time,
// and make no difference to which order is chosen.
part of dispatch

fn Warehouse.chart(self, subject: Subject) -> read Chart { @charts.get(subject) else no_chart }

// Whether a subject has a chart that matches its backlog if its item has been declined, and
// otherwise has none.
spec fn has_right_chart(
  charts: Map<Subject, Chart>,
  declines: Map<Text, Declines>,
  ledger: Ledger,
  subject: Subject,
) -> Bool {
  if ledger.backlogs.get(subject) is some(backlog) and declines.get(subject.item) is some(places) {
    charts.get(subject) is some(chart) and backlog.matches_chart(chart, places)
  } else {
    not charts.has(subject)
  }
}

spec fn Warehouse.has_charted(self, ledger: Ledger) -> Bool {
  every subject: Subject {
    has_right_chart(@charts, @refusals.declines, ledger, subject)
  }
}

// Whether every warehouse has the right chart for every subject in this ledger.
pub spec fn Dispatcher.has_charted(self, ledger: Ledger) -> Bool {
  every _, warehouse in @warehouses { warehouse.has_charted(ledger) }
}

// Whether a subject has no chart yet, or one that only lacks the last 422 for this place.
spec fn is_one_behind(
  charts: Map<Subject, Chart>,
  places: Declines,
  place: Str,
  ledger: Ledger,
  subject: Subject,
) -> Bool {
  ledger.backlogs.get(subject) is some(backlog)
    and if charts.get(subject) is some(chart) {
      backlog.matches_chart_but_for(chart, places, place)
    }
}

// This has to follow each merge.
pub fn Dispatcher.make_charts(edit self, ledger: Ledger) {
  claim @has_charted(ledger)

  for _, edit warehouse in @warehouses { warehouse.make_charts(ledger) }
}

fn Warehouse.make_charts(edit self, ledger: Ledger) {
  claim @has_charted(ledger)

  @charts.clear()
  for subject, backlog in ledger.backlogs {
    invariant every it: Subject {
      if _rest.has(it) {
        not @charts.has(it)
      } else {
        has_right_chart(@charts, @refusals.declines, ledger, it)
      }
    }

    if @refusals.declines.get(subject.item) is some(declines) {
      @charts[subject] = backlog.chart(declines)
    }
  }
}

// Brings the charts up to date with a new 422 for this item and place.
fn mark_charts(
  edit charts: Map<Subject, Chart>,
  declines: Map<Text, Declines>,
  item: Str,
  place: Str,
  ledger: Ledger,
) {
  proved require declines.has(item) and every subject: Subject {
    has_right_chart(charts, declines, ledger, subject)
      or (subject.item == item and is_one_behind(charts, declines[item], place, ledger, subject))
  }

  claim every subject: Subject { has_right_chart(charts, declines, ledger, subject) }

  for subject, backlog in ledger.backlogs {
    invariant every it: Subject {
      has_right_chart(charts, declines, ledger, it)
        or (it.item == item
          and _rest.has(it)
          and is_one_behind(charts, declines[item], place, ledger, it))
    }

    if subject.item != item { continue }
    if edit charts.get(subject) is some(chart) {
      backlog.mark(edit chart, declines[item], place)
    } else {
      charts[subject] = backlog.chart(declines[item])
    }
  }
}

// ## Which items might be kept back

// Whether a need for this item that the warehouse has declined is in the queue with a detour, or
// is in an open order.
spec fn Choice.is_contested(self, item: Str) -> Bool {
  @warehouse.refusals.declines.get(item) is some(places)
    and ((any subject, backlog in @ledger.backlogs {
      subject.item == item and backlog.has_detour(places, @now.uptime)
    })
      or any _, other in @warehouses {
        other.open is some(open)
          and open.order.subject.item == item
          and places.has(open.order.place)
      })
}

// The only items that a warehouse might have to keep back.
fn Choice.contested_items(self) -> Set<Text> {
  proved require @warehouse.has_charted(@ledger)
  claim every item: Text {
    if @is_contested(item) { result.has(item) }
  }

  var items = Set<Text>()
  for subject, chart in @warehouse.charts {
    invariant every it, backlog in @ledger.backlogs {
      if @warehouse.refusals.declines.get(it.item) is some(places)
          and backlog.has_detour(places, @now.uptime) {
        _rest.has(it) or items.has(it.item)
      }
    }

    if @ledger.backlogs[subject].may_have_detour(chart, @now.uptime) { items.add(subject.item) }
  }

  spec queued = items
  for _, other in @warehouses {
    invariant every it in queued { items.has(it) }
    invariant every name, it in @warehouses {
      if it.open is some(open)
          and @warehouse.declined_until(open.order.subject.item, open.order.place) is not none {
        _rest.has(name) or items.has(open.order.subject.item)
      }
    }

    if other.open is some(open)
        and @warehouse.refusals.declines.get(open.order.subject.item) is some(places)
        and places.has(open.order.place) {
      items.add(open.order.subject.item)
    }
  }

  items
}
