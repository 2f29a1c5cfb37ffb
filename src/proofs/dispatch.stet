// Lemmas for the dispatcher's claims.
part of dispatch

proof fn first_offer_is_best(choice: Choice, offers: [Offer]) {
  require choice.warehouse.has_charted(choice.ledger) and choice.are_all_offers(offers)
  claim choice.is_best(first_of(offers))
}

proof fn nothing_is_kept_back(choice: Choice, item: Str, ahead: Access) {
  require ahead.is_looking_ahead
  require ahead.rules_out_detours()
    or ((every subject, backlog in choice.ledger.backlogs {
      subject.item != item or not backlog.has_detour(ahead.declines, ahead.uptime)
    })
      and every _, other in choice.warehouses {
        if other.open is some(open) and open.order.subject.item == item {
          not ahead.declines.has(open.order.place)
        }
      })

  claim every urgency: Urgency { not choice.is_wanted_above(item, urgency, ahead) }

  claim every subject, backlog in choice.ledger.backlogs {
    every place: Text {
      subject.item != item or not backlog.would_crowd_out(place, ahead)
    }
  }

  if ahead.rules_out_detours() { no_place_is_cut_off(ahead) }
  prove every subject, backlog in choice.ledger.backlogs {
    if subject.item == item {
      (every urgency: Urgency { not backlog.is_waiting_above(urgency, ahead) })
        and every place: Text { not backlog.would_crowd_out(place, ahead) }
    }
  } by {
    nothing_waits_ahead(backlog, ahead)
  }
}
