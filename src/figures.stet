// Gets a list's figures from what's saved.
import calls
import codec
import sha256
import ../share/allocation { Allocation }
import ../share/fleet { Correction, Owner, Transfer, Vessel, VesselNumber }
import ../share/spelling { look_key }
import ../share/terms { Terms }
import ./audit
import ./consistency
import ./state { State, VesselKey }

// A draft's figures follow its vessels, and aren't saved.
pub fn drafted(db: State, list_id: Str, terms: Terms) -> Allocation {
  claim audit.follows_records(db, list_id, terms, result)
  claim consistency.are_sound(terms, result)

  vessels = vessels_in_order(db, list_id)
  figures = allocation.allocate(terms, vessels)
  proof consistency.allocation_is_sound(terms, vessels, figures)
  figures
}

fn vessels_in_order(db: State, list_id: Str) -> List<Vessel> {
  claim identical(audit.recorded_vessels(db, list_id), some(result))

  db.vessels.all().under(list_id).to_list().map(((key, saved)) => vessel(db, key.1, saved))
}

// The names in each set of owners who look alike.
pub fn look_alikes(figures: Allocation) -> List<List<Text>> {
  claim result.is_empty() == audit.tells_owners_apart(figures)

  var by_look = Map<Text, List<Text>>()
  spec looks = figures.holdings.map(holding => look_key(holding.owner.name))
  for at, holding in figures.holdings {
    invariant every look: Text {
      (by_look.get(look)?.size else 0) == looks[..at].count(it => it == look)
    }

    invariant looks[..at].all_distinct(it => it) == every _, names in by_look { names.size <= 1 }

    by_look.get_or_insert(look_key(holding.owner.name), []).push(holding.owner.name)
  }

  by_look.values().filter(names => names.size > 1)
}

// The objections that were upheld, and the figures that they come to. Those keep the provisional
// list's names.
pub data Settlement {
  corrections: List<Correction>,
  transfers: List<Transfer>,
  figures: Allocation,
}

// Fails if any objection is still waiting, or if those that are upheld leave a share out of range.
pub fn settled(db: State, list_id: Str, terms: Terms) -> Settlement {
  claim if succeeds { audit.follows_decisions(db, list_id, terms, result.figures) }
  claim if succeeds { result.transfers == audit.upheld_transfers(db, list_id) }
  claim if succeeds { consistency.are_sound(terms, result.figures) }
  claim if succeeds {
    db.provisionals.row(list_id) is some(it)
      and result.figures
        == it.figures.upholding(terms, result.corrections, transfers: result.transfers)
  }

  (corrections, transfers) = (upheld_corrections(db, list_id), upheld_transfers(db, list_id))
  earlier = db.provisionals.get(list_id) else panic("a provisional list is saved with its figures")
  vessels = earlier.figures.vessels()
  clashes = fleet.clashes(vessels, corrections, transfers)
  if not clashes.is_empty() {
    fail calls.invalid("{clashes.map(it => it.sentence()).join(" ")} {fleet.clash_advice}")
  }

  figures = earlier.figures.upholding(terms, corrections, transfers: transfers)
  spec final = fleet.corrected(vessels, corrections, transfers: transfers)
  spec corrected = vessels.map(it => audit.as_decided(db, list_id, it))
  prove every i, it in vessels {
    identical(corrected[i], Vessel { ..it, share: fleet.corrected_share(it, corrections) })
  }

  prove every i, it in vessels {
    fleet.final_units(corrected[i], [], transfers) == fleet.final_units(it, corrections, transfers)
  }

  prove fleet.fit_together(corrected, [], transfers)
  prove identical(final, fleet.as_upheld(corrected, [], transfers))
  proof consistency.allocation_is_sound(terms, final, figures)
  Settlement { corrections, transfers, figures }
}

fn upheld_transfers(db: State, list_id: Str) -> List<Transfer> {
  claim succeeds == audit.are_transfers_decided(db, list_id)
  claim if succeeds { identical(result, audit.upheld_transfers(db, list_id)) }

  rows = db.transfers.all().under(list_id).to_list()
  if rows.first_where(((_, it)) => it.decision is none) is some(((_, buyer, seller), _)) {
    fail calls.invalid(
      "The transfer from vessel {seller} to vessel {buyer} is still waiting for a decision."
    )
  }

  upheld = rows.filter(((_, it)) => it.decision?.verdict == :upheld)
  upheld.map((((_, buyer, seller), it)) => Transfer { buyer, seller, amount: it.amount })
}

fn upheld_corrections(db: State, list_id: Str) -> List<Correction> {
  claim succeeds == audit.are_corrections_decided(db, list_id)
  claim if succeeds {
    every it in result { audit.upheld_share(db, (list_id, it.number)) == it.share }
  }

  claim if succeeds {
    every number: VesselNumber {
      audit.upheld_share(db, (list_id, number)) is none or any it in result { it.number == number }
    }
  }

  rows = db.objections.all().under(list_id).to_list()
  if rows.first_where(((_, it)) => it.decision is none) is some((key, _)) {
    fail calls.invalid("The objection about vessel {key.1} is still waiting for a decision.")
  }

  upheld = rows.filter(((_, it)) => it.decision?.verdict == :upheld)
  corrections = upheld.map(((key, it)) => Correction { number: key.1, share: it.share })
  prove every (key, it) in rows { key.0 == list_id and db.objections.row(key) == it }
  prove every (key, it) in upheld { key.0 == list_id and audit.upheld_share(db, key) == it.share }
  prove every number: VesselNumber {
    if db.objections.row((list_id, number)) is not none {
      any (key, _) in rows { key.1 == number }
    }
  }

  prove every number: VesselNumber {
    if audit.upheld_share(db, (list_id, number)) is not none {
      any (key, _) in upheld { key.1 == number }
    }
  }

  corrections
}

pub fn vessel(db: State, number: Int, saved: state.Vessel) -> Vessel {
  owner = db.owners.get(saved.owner_id) else panic("an invariant gives each vessel an owner")
  Vessel {
    number,
    name: saved.name,
    owner: Owner { id: saved.owner_id, name: owner.name },
    share: saved.share,
  }
}

// A vessel on a published list, whose owner has the name that they had then.
pub fn published_vessel(db: State, key: VesselKey, saved: state.Vessel) -> Vessel {
  owner = db.provisionals.read(key.0, it => owner_on(it.figures, saved.owner_id))
    else panic("a published list is saved with its figures")
  Vessel { number: key.1, name: saved.name, owner, share: saved.share }
}

fn owner_on(figures: Allocation, owner_id: Str) -> Owner {
  figures.holdings.first_where(it => it.owner.id == owner_id)?.owner
    else panic("an invariant puts each recorded vessel on its published list")
}

// A short text that's different whenever the terms or the vessels are.
pub fn digest(terms: Terms, figures: Allocation) -> Text {
  var text = "{terms.title()}\t{terms.allowed_catch}\t{terms.cap}\n"
  for it in figures.vessels() {
    text.add("{it.number}\t{it.name}\t{it.owner.id}\t{it.owner.name}\t{it.share}\n")
  }

  codec.hex(sha256.sha256(text))
}
