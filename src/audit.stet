// What a list's published figures have to be, going by the tables alone. `State.rules` makes these
// tests. They share only `allocate` with the code that publishes, and that has its own claims.
//
// These aren't invariants, since a later change to the calculation must leave old lists standing.
import ../share/allocation { Allocation, allocate }
import ../share/fleet { Owner, Vessel, VesselNumber }
import ../share/terms { Terms }
import ./state { State, VesselKey }

pub fn provisionals_follow_records(before: State, after: State) -> Bool {
  after.provisionals.all_changes(before.provisionals, (id, _, publication) => {
    publication is some(it) and follows_records(after, id, it.terms, it.figures)
  })
}

pub fn follows_records(db: State, list_id: Str, terms: Terms, figures: Allocation) -> Bool {
  rows = db.vessels.all().under(list_id).to_list()
  recorded = rows.filter_map(((key, saved)) => recorded_vessel(db, key, saved))
  recorded.size == rows.size and figures == allocate(terms, recorded)
}

fn recorded_vessel(db: State, key: VesselKey, saved: state.Vessel) -> Vessel? {
  owner = Owner { id: saved.owner_id, name: (try db.owners.get(saved.owner_id)).name }
  Vessel { number: try VesselNumber.of(key.1), name: saved.name, owner, share: saved.share }
}
