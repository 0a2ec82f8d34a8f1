// The vessels on a draft list, which the office enters.
import calls { Edit, Seen }
import server/backend { Staff, Tx }
import ../share/fleet { Entry, Vessel, VesselNumber }
import ./access
import ./figures
import ./owners
import ./state { State }

// The whole Icelandic fleet is about 1,500 vessels, and a page works out previews for all of them.
pub const max_vessels = 5_000

export mutation add(officer: Staff, edit db: State, edit tx: Tx, list_id: Text, entry: Entry) {
  _ = access.draft(db, officer, list_id)
  insert(edit db, edit tx, list_id, entry)
}

// Adds all of them or none. It never replaces a vessel, which another officer may have corrected.
export mutation add_all(
  officer: Staff,
  edit db: State,
  edit tx: Tx,
  list_id: Text,
  entries: List<Entry>,
) {
  _ = access.draft(db, officer, list_id)
  for entry in entries { insert(edit db, edit tx, list_id, entry) }
}

export mutation change(
  officer: Staff,
  edit db: State,
  edit tx: Tx,
  list_id: Text,
  number: VesselNumber,
  typed: Edit<Entry>,
) -> Entry {
  _ = access.draft(db, officer, list_id)
  entry = typed.over(find(db, list_id, number).entry())
  db.vessels.remove((list_id, number))
  insert(edit db, edit tx, list_id, entry)
  find(db, list_id, entry.number).entry()
}

export mutation remove(officer: Staff, edit db: State, list_id: Text, seen: Seen<Vessel>) {
  _ = access.draft(db, officer, list_id)
  number = seen.value.number
  seen.check_unchanged(find(db, list_id, number))
  db.vessels.remove((list_id, number))
}

fn insert(edit db: State, edit tx: Tx, list_id: Str, entry: Entry) {
  if db.vessels.get((list_id, entry.number)) is some(other) {
    fail calls.invalid(
      "{other.name} already has number {entry.number} on this list.",
      field: "number",
    )
  }

  owner_id = owners.find_or_add(edit db, edit tx, entry.owner)
  vessel = state.Vessel { name: owners.tidy_name(entry.name), owner_id, share: entry.share }
  db.vessels.insert((list_id, entry.number), vessel)
  if db.vessels.count_under(list_id) > max_vessels {
    fail calls.invalid("A list can have up to {max_vessels.with_commas()} vessels.")
  }
}

fn find(db: State, list_id: Str, number: VesselNumber) -> Vessel {
  saved = db.vessels.get((list_id, number))
    else fail calls.not_found("Vessel {number} is no longer on this list.")
  figures.vessel(db, number, saved)
}
