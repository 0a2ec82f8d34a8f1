// What a list's published figures have to be, going by the tables alone. `State.rules` makes these
// tests. With the code that publishes they share only `allocate`, which has its own claims, and
// `look_key`, which has its own tests.
//
// These aren't invariants, since a later change to the calculation must leave old lists standing.
import ../share/allocation { Allocation, allocate }
import ../share/fleet { Amount, Owner, Points, Share, Transfer, Vessel, VesselNumber }
import ../share/spelling { look_key }
import ../share/terms { Terms }
import ./state { State, TransferKey, VesselKey }

pub fn provisionals_follow_records(before: State, after: State) -> Bool {
  after.provisionals.all_changes(before.provisionals, (id, _, publication) => {
    publication is some(it) and follows_records(after, id, it.terms, it.figures)
  })
}

pub fn follows_records(db: State, list_id: Str, terms: Terms, figures: Allocation) -> Bool {
  recorded_vessels(db, list_id) is some(recorded) and figures == allocate(terms, recorded)
}

// Returns none if any of them has no owner, or a number that no vessel can have.
pub fn recorded_vessels(db: State, list_id: Str) -> List<Vessel>? {
  rows = db.vessels.all().under(list_id).to_list()
  recorded = rows.filter_map(((key, saved)) => recorded_vessel(db, key, saved))
  if recorded.size == rows.size { recorded } else { none }
}

pub proof fn publishing_keeps_records(before: State, after: State, list_id: Str) {
  require identical(before.vessels, after.vessels), identical(before.owners, after.owners)
  claim identical(recorded_vessels(before, list_id), recorded_vessels(after, list_id))
}

fn recorded_vessel(db: State, key: VesselKey, saved: state.Vessel) -> Vessel? {
  owner = Owner { id: saved.owner_id, name: (try db.owners.get(saved.owner_id)).name }
  Vessel { number: try VesselNumber.of(key.1), name: saved.name, owner, share: saved.share }
}

// Two owners who look alike may be one, who would then have the cap twice. A final list isn't held
// to this, since it has the owners of its provisional list.
pub fn provisionals_tell_owners_apart(before: State, after: State) -> Bool {
  after.provisionals.all_changes(before.provisionals, (_, _, publication) => {
    publication is not some(it) or tells_owners_apart(it.figures)
  })
}

pub fn tells_owners_apart(figures: Allocation) -> Bool {
  looks = figures.holdings.map(holding => look_key(holding.owner.name))
  Set.of(looks).size == looks.size
}

pub fn finals_follow_decisions(before: State, after: State) -> Bool {
  after.lists.all_changes(before.lists, (id, _, list) => {
    list?.stage != :final
      or (after.finals.get(id) is some(it)
        and follows_decisions(after, id, it.terms, it.figures)
        and it.transfers == upheld_transfers(after, id))
  })
}

// This works each vessel's share out from the rows, apart from the code that publishes.
pub fn follows_decisions(db: State, list_id: Str, terms: Terms, figures: Allocation) -> Bool {
  provisional = db.provisionals.get(list_id) else return false
  corrected = provisional.figures.vessels().map(vessel => as_decided(db, list_id, vessel))
  settled = transferred(corrected, upheld_transfers(db, list_id)) else return false
  is_all_decided(db, list_id) and figures == allocate(terms, settled)
}

pub fn is_all_decided(db: State, list_id: Str) -> Bool {
  are_corrections_decided(db, list_id) and are_transfers_decided(db, list_id)
}

pub fn are_corrections_decided(db: State, list_id: Str) -> Bool {
  db.objections.all().under(list_id).to_list().all(((_, it)) => it.decision is not none)
}

pub fn are_transfers_decided(db: State, list_id: Str) -> Bool {
  db.transfers.all().under(list_id).to_list().all(((_, it)) => it.decision is not none)
}

pub fn as_decided(db: State, list_id: Str, vessel: Vessel) -> Vessel {
  Vessel { ..vessel, share: upheld_share(db, (list_id, vessel.number)) else vessel.share }
}

// Returns none if that leaves a share that no vessel can have.
pub fn transferred(vessels: [Vessel], transfers: [Transfer]) -> List<Vessel>? {
  claim (result is not none) == fleet.fit_together(vessels, [], transfers)
  claim if result is some(settled) { identical(settled, fleet.as_upheld(vessels, [], transfers)) }

  var settled = List<Vessel>()
  for at, vessel in vessels {
    invariant fleet.fit_together(vessels[..at], [], transfers)
    invariant identical(settled, fleet.as_upheld(vessels[..at], [], transfers))

    bought = transfers.sum(it => if it.buyer == vessel.number { it.amount.units } else { 0 })
    sold = transfers.sum(it => if it.seller == vessel.number { it.amount.units } else { 0 })
    share = try Share.of(Points.units(vessel.share.units + bought - sold))
    settled.push(Vessel { ..vessel, share })
  }

  settled
}

// The final shares add up to what they would have if no transfer had been upheld.
pub fn finals_keep_total_share(before: State, after: State) -> Bool {
  after.lists.all_changes(before.lists, (id, _, _) => {
    published = after.finals.get(id)?.figures.vessels() else return true
    recorded = after.provisionals.get(id)?.figures.vessels() else return true
    published.sum(it => it.share.units) == recorded.sum(it => as_decided(after, id, it).share.units)
  })
}

pub fn upheld_transfers(db: State, list_id: Str) -> List<Transfer> {
  claim identical(result, upheld_among(db.transfers.all().under(list_id).to_list()))
  claim result.strictly_sorted(comes_first)
  claim every it in result {
    upheld_amount(db, (list_id, it.buyer, it.seller)) == it.amount
  }

  claim every buyer: VesselNumber {
    every seller: VesselNumber {
      upheld_amount(db, (list_id, buyer, seller)) is none
        or any it in result { it.buyer == buyer and it.seller == seller }
    }
  }

  rows = db.transfers.all().under(list_id).to_list()
  prove every (key, it) in rows { key.0 == list_id and db.transfers.row(key) == it }
  prove every j in 0..rows.size {
    every i in 0..j { is_before(rows[i].0, rows[j].0) }
  }

  prove every buyer: VesselNumber {
    every seller: VesselNumber {
      if db.transfers.row((list_id, buyer, seller)) is not none {
        any (key, _) in rows { key.1 == buyer and key.2 == seller }
      }
    }
  }

  proof upheld_among_keeps_order(rows)
  upheld_among(rows)
}

fn upheld_among(rows: [(TransferKey, state.Transfer)]) -> List<Transfer> {
  upheld = rows.filter(((_, it)) => it.decision?.verdict == :upheld)
  upheld.map(((key, it)) => Transfer { buyer: key.1, seller: key.2, amount: it.amount })
}

proof fn upheld_among_keeps_order(rows: [(TransferKey, state.Transfer)]) {
  require every j in 0..rows.size {
    every i in 0..j { is_before(rows[i].0, rows[j].0) }
  }

  claim upheld_among(rows).strictly_sorted(comes_first)
  claim every (key, row) in rows {
    row.decision?.verdict != :upheld
      or any it in upheld_among(rows) { it.buyer == key.1 and it.seller == key.2 }
  }

  upheld = rows.filter(((_, it)) => it.decision?.verdict == :upheld)
  prove every j in 0..upheld.size {
    every i in 0..j { is_before(upheld[i].0, upheld[j].0) }
  }
}

// The order of two keys on one list.
pub spec fn is_before(a: TransferKey, b: TransferKey) -> Bool {
  a.1 < b.1 or (a.1 == b.1 and a.2 < b.2)
}

pub spec fn comes_first(a: Transfer, b: Transfer) -> Bool {
  a.buyer < b.buyer or (a.buyer == b.buyer and a.seller < b.seller)
}

pub fn upheld_amount(db: State, key: TransferKey) -> Amount? {
  transfer = try db.transfers.get(key)
  if transfer.decision?.verdict == :upheld { transfer.amount } else { none }
}

pub fn upheld_share(db: State, key: VesselKey) -> Share? {
  objection = try db.objections.get(key)
  if objection.decision?.verdict == :upheld { objection.share } else { none }
}
