// What a correction or a withdrawal does to the backlog.
part of backlog

// Changes the report that has this turn at this place, or adds it if there's none. A quantity of 0
// withdraws it.
pub fn Backlog.revise(edit self, place: Str, quantity: Int, rank: Rank) {
  id = @intern(place)
  @note_turn(id, rank)
  reports = revised(@standing[id], Demand { place: id, rank, quantity })
  @restate(id, reports)
}

fn revised(reports: [Demand], report: Demand) -> List<Demand> {
  var others = reports.filter(it => it.rank.arrival != report.rank.arrival)
  if report.quantity > 0 {
    at = others.find_where(it => it.rank.arrival > report.rank.arrival) else others.size
    others.insert(at, report)
  }

  others
}

// Works out a place's need and its demands afresh, from the reports that now stand there.
fn Backlog.restate(edit self, id: PlaceId, take reports: List<Demand>) {
  @tally.restate(id, reports.max_by(it => it.quantity)?.quantity else 0)
  @demands.retain(it => it.place != id)
  for urgency in Urgency.all {
    demand = unmet_demand(reports, urgency, @covers[id].accepted, @accepted_before) else continue
    enqueue(edit @demands, demand)
  }

  @standing[id] = reports
}

// Merges a place's reports of one urgency, as if no others had ever been sent. A need that was
// raised before it was met keeps its turn.
fn unmet_demand(
  reports: [Demand],
  urgency: Urgency,
  accepted: Int,
  accepted_before: Map<Int, Int>,
) -> Demand? {
  var merged: Demand? = none
  for report in reports {
    if report.rank.urgency != urgency { continue }
    earlier = merged else report
    merged = if report.quantity <= earlier.quantity {
      earlier
    } else if earlier.quantity <= min(accepted, accepted_before[report.rank.arrival]) {
      report
    } else {
      Demand { ..earlier, quantity: report.quantity }
    }
  }

  if (try merged).quantity > accepted { merged } else { none }
}

fn enqueue(edit demands: List<Demand>, demand: Demand) {
  at = demands.find_where(it => demand.rank.key() < it.rank.key()) else demands.size
  demands.insert(at, demand)
}
