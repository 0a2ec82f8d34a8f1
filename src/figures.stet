// Gets a list's figures from what's saved.
import codec
import sha256
import ../share/allocation { Allocation }
import ../share/fleet { Correction, Owner, Vessel }
import ../share/terms { Terms }
import ./audit
import ./consistency
import ./state { State }

// A draft's figures follow its vessels, and aren't saved.
pub fn drafted(db: State, list_id: Str, terms: Terms) -> Allocation {
  claim audit.follows_records(db, list_id, terms, result)
  claim consistency.are_sound(terms, result)

  in_order = db.vessels.all().under(list_id).to_list()
  allocation.allocate(terms, in_order.map(((key, saved)) => vessel(db, key.1, saved)))
}

// A final list's figures, which keep the provisional list's names.
pub fn settled(terms: Terms, provisional: Allocation, upheld: [Correction]) -> Allocation {
  claim consistency.are_sound(terms, result)

  provisional.upholding(terms, upheld)
}

pub fn vessel(db: State, number: Int, saved: state.Vessel) -> Vessel {
  owner = db.owners.get(saved.owner_id) else panic("an invariant gives each vessel an owner")
  Vessel {
    number,
    name: saved.name,
    owner: Owner { id: saved.owner_id, name: owner.name },
    share: saved.share,
  }
}

// A short text that's different whenever the terms or the vessels are.
pub fn digest(terms: Terms, figures: Allocation) -> Text {
  var text = "{terms.title()}\t{terms.allowed_catch}\t{terms.cap}\n"
  for it in figures.vessels() {
    text.add("{it.number}\t{it.name}\t{it.owner.id}\t{it.owner.name}\t{it.share}\n")
  }

  codec.hex(sha256.sha256(text))
}
