// What the teams are told about their requests.
import json { Json }
import ./backlog { Cover }
import ./ledger { Ending, Ledger, Progress, Status, Subject }
import ./plan { Plan }
import ./requests { Refusal, Request }

// `from_above` is the part of `accepted` that's in shipments to a place around the team's own.
pub data Share { requested: Int, accepted: Int, from_above: Int }

pub data Notice { team: Text, id: Text, status: Status, items: Map<Text, Share> }
pub Notice is Json

// The final notice of a request that no longer stands.
data Ended is Json { team: Text, id: Text, status: Status, by: Text? = none }

data Refused is Json { team: Text?, id: Text?, status: Text, line: Int, reason: Text }

// Lines to print, and what each request's team will have heard once they've been printed.
pub data Bulletin { text: Text = "", told: List<(Size, Progress)> = [] }

fn share_of(requested: Int, cover: Cover) -> Share {
  // A team is promised only what was accepted, and hears of all of it, up to what it asked for.
  claim result.accepted == min(requested, cover.accepted) and result.requested == requested

  // It's only sent to a place above for what the shipments to its own place don't cover.
  claim result.from_above == max(0, result.accepted - (cover.accepted - cover.from_above))

  accepted = min(requested, cover.accepted)
  shipped_there = min(accepted, cover.accepted - cover.from_above)
  Share { requested, accepted, from_above: accepted - shipped_there }
}

fn status_of(items: Map<Text, Share>, is_open: Bool) -> Status {
  // A request is called covered exactly when all of every item has been accepted.
  claim (result is :covered) == every _, share in items { share.accepted >= share.requested }

  if items.all((_, share) => share.accepted >= share.requested) { return :covered }
  if not is_open { return :expired }
  if items.any((_, share) => share.accepted > 0) { :partial } else { :waiting }
}

fn notice_for(ledger: Ledger, arrival: Size, plan: Plan, now: Moment) -> Notice {
  spec asked = ledger.reports[arrival]

  // A notice is for the team that asked, and has the figures of its own place, items and period.
  claim result.team == asked.request.team and result.id == asked.request.id
  claim every item: Text { result.items.has(item) == asked.items.has(item) }
  claim every item, share in result.items {
    backlog = ledger.backlogs.get(Subject { item, period: asked.request.period })
    share.requested == asked.items[item]
      and share.accepted == min(share.requested, backlog?.promised(asked.request.place) else 0)
  }

  claim (result.status is :covered)
    == every _, share in result.items { share.accepted >= share.requested }
  claim if result.status is :expired { not plan.is_open(asked.request.period, now) }

  report = ledger.reports[arrival]
  request = report.request
  var items = Map<Text, Share>()
  for item, requested in report.items {
    cover = ledger.cover(Subject { item, period: request.period }, request.place)
    items[item] = share_of(requested, cover)
  }

  status = status_of(items, plan.is_open(request.period, now))
  Notice { team: request.team, id: request.id, status, items }
}

fn final_notice(request: Request, ending: Ending) -> Ended {
  Request { team, id, .. } = request
  match ending {
    :withdrawn => Ended { team, id, status: :withdrawn }
    :replaced(by) => Ended { team, id, status: :replaced, by }
  }
}

fn Bulletin.add(edit self, arrival: Size, progress: Progress, notice: Str) {
  @text.add("{notice}\n")
  @told.push((arrival, progress))
}

// Has a notice for each request with news that its team hasn't heard, and for those in `repeats`.
pub fn news(ledger: Ledger, repeats: Set<Size>, plan: Plan, now: Moment) -> Bulletin {
  var bulletin = Bulletin {}
  for arrival, told in ledger.told {
    known = if repeats.has(arrival) { none } else { told }
    if ledger.endings.get(arrival) is some(ending) {
      if known?.status is some(:withdrawn | :replaced) { continue }
      notice = final_notice(ledger.reports[arrival].request, ending)
      bulletin.add(arrival, Progress { status: notice.status, accepted: 0 }, json.encode(notice))
    } else if known?.status != :covered {
      notice = notice_for(ledger, arrival, plan, now)
      accepted = notice.items.values().sum(share => share.accepted)
      progress = Progress { status: notice.status, accepted }
      if known != progress { bulletin.add(arrival, progress, json.encode(notice)) }
    }
  }

  bulletin
}

// Whether every team has heard that its request is covered, has expired or no longer stands.
pub fn are_all_final(ledger: Ledger) -> Bool {
  ledger.told.all(told => told?.status is some(:covered | :expired | :withdrawn | :replaced))
}

pub fn refusal_line(refusal: Refusal, line: Int) -> Text {
  Refusal { team, id, reason } = refusal
  "{json.encode(Refused { team, id, status: "refused", line, reason })}\n"
}
