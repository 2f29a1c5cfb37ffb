// The rules by which each version of the worker shared goods out and freed them. Shares aren't
// saved, so a journal's records have to be replayed by the rules that they were made under. The
// code for the rules that are no longer in use is in backlog_replay.stet.

// Who gets goods from above a district, in that district's turn.
pub type Sharing =
  | villages_first  // the places inside it, level by level, and then the district itself
  | district_first  // the district itself, and then any place inside it
  | district_only

// Which of a place's goods from above are freed once a need has gone.
pub type Freeing =
  | beyond_requests  // those beyond its largest standing request, even one that's being held
  | any_surplus      // as many as it has too much, wherever the surplus was delivered

// Each record has one of these names, so a row may never be changed. To change a rule, add a row.
pub table Edition     | sharing: Sharing | freeing: Freeing {
  by_own_urgency      | :district_only   | :any_surplus
  by_district_urgency | :district_first  | :any_surplus
  villages_first      | :villages_first  | :any_surplus
  keeping_from_above  | :villages_first  | :beyond_requests
}

pub const current_edition: Edition = :keeping_from_above

// The claims that a request keeps its goods from above are about this way of freeing them.
claim current_edition.freeing is :beyond_requests
