// Merges two entries in the register that are one company, which would otherwise have two caps.
import calls { Seen }
import codec
import sha256
import server/backend { Staff, Tx }
import ../share/fleet { Name, Owner, Share }
import ./access
import ./owners { Contact }
import ./state { database, Representative, State, Vessel, VesselKey }

// `list` is the list's title.
pub data ListedVessel { list_id: Text, list: Text, number: Int, name: Name, share: Share }

// A duplicate as an officer saw it. Its vessels could be more than a request can hold.
pub data DuplicateVersion { id: Text, digest: Text }

// All that a merge would hand over.
pub data Duplicate {
  name: Name,
  vessels: List<ListedVessel>,
  representatives: List<Contact>,
  refusal: Text?,  // why it can't be merged into any owner
  version: DuplicateVersion,
}

export query preview(_: Staff, id: Text) -> Duplicate {
  db = database.state()
  Duplicate {
    name: owners.get(db, id).name,
    vessels: vessels_of(db, id),
    representatives: owners.contacts(db, id),
    refusal: refusal_if_published(db, id),
    version: version(db, id),
  }
}

export mutation merge(
  _: Staff,
  edit db: State,
  edit tx: Tx,
  seen: Seen<DuplicateVersion>,
  kept: Owner,  // as it was when the officer picked it
) {
  claim if succeeds { has_merged_vessels(old db, db, seen.value.id, kept.id) }
  claim if succeeds {
    has_merged_representatives(old db, db, seen.value.id, kept.id)
  }

  // Only the duplicate leaves the register, so nothing is handed to an owner who isn't in it.
  claim if succeeds {
    db.owners.row(seen.value.id) is none
      and db.owners.row(kept.id) is not none
      and db.owners.differs_only_at(old db.owners, seen.value.id)
  }

  // The owner who gets it all has the name that the officer picked.
  claim if succeeds { db.owners.row(kept.id)?.name == kept.name }

  id = seen.value.id
  if id == kept.id { fail calls.invalid("An owner can't be merged into itself.") }
  if not db.owners.has(id) {
    fail calls.not_found("The duplicate is no longer in the register.")
  }

  kept_now = db.owners.get(kept.id)
    else fail calls.not_found("The owner to keep is no longer in the register.")
  if refusal_if_published(db, id) is some(refusal) { fail calls.invalid(refusal) }
  seen.check_unchanged(version(db, id))
  if kept_now.name != kept.name {
    fail calls.invalid(
      "The owner whom you picked as “{kept.name}” is now called “{kept_now.name}”, so nothing was merged. Pick the owner to keep again."
    )
  }

  move_vessels(edit db, id, kept.id)
  move_representatives(edit db, tx, id, kept.id)
  db.owners.remove(id)
}

// Each vessel is as it was, except that the duplicate's are the kept owner's.
spec fn has_merged_vessels(before: State, after: State, id: Str, kept_id: Str) -> Bool {
  every key: VesselKey {
    if before.vessels.row(key) is some(was) and was.owner_id == id {
      after.vessels.row(key) == Vessel { ..was, owner_id: kept_id }
    } else {
      after.vessels.row(key) == before.vessels.row(key)
    }
  }
}

// Whoever acted for either acts for the kept owner, and nobody else gains or loses an owner.
spec fn has_merged_representatives(before: State, after: State, id: Str, kept_id: Str) -> Bool {
  every user_id: Text {
    every owner_id: Text {
      is_moved = owner_id == kept_id and acts_for(before, user_id, id)
      acts_for(after, user_id, owner_id)
        == (is_moved or (owner_id != id and acts_for(before, user_id, owner_id)))
    }
  }
}

spec fn acts_for(db: State, user_id: Str, owner_id: Str) -> Bool {
  db.representatives.row((user_id, owner_id)) is not none
}

fn move_vessels(edit db: State, id: Str, kept_id: Str) {
  claim has_merged_vessels(old db, db, id, kept_id)

  rows = db.vessels.all_with_key(it => it.owner, id).to_list()
  for done, (key, vessel) in rows {
    invariant every it: VesselKey {
      if any i in 0..done { rows[i].0 == it } {
        (old db).vessels.row(it) is some(was)
          and db.vessels.row(it) == Vessel { ..was, owner_id: kept_id }
      } else {
        db.vessels.row(it) == (old db).vessels.row(it)
      }
    }

    db.vessels.put(key, Vessel { ..vessel, owner_id: kept_id })
  }
}

fn move_representatives(edit db: State, tx: Tx, id: Str, kept_id: Str) {
  require id != kept_id
  claim if succeeds { has_merged_representatives(old db, db, id, kept_id) }

  keys = db.representatives.all_with_key(it => it.owner, id).keys()
  for done, key in keys {
    invariant every user_id: Text {
      every owner_id: Text {
        acts_for(db, user_id, owner_id)
          == if (owner_id == id or owner_id == kept_id)
              and any i in 0..done { keys[i].0 == user_id } {
                owner_id == kept_id
              } else {
                acts_for(old db, user_id, owner_id)
              }
      }
    }

    if not db.representatives.has((key.0, kept_id)) {
      access.check_may_move_to_another_owner(db, tx, key.0)
      db.representatives.put((key.0, kept_id), Representative {
        named_by: tx.user_id,
        since: tx.now,
      })
    }

    db.representatives.remove(key)
  }
}

// The vessels behind published figures never change, and that includes whose they are.
fn refusal_if_published(db: State, id: Str) -> Text? {
  keys = db.vessels.all_with_key(it => it.owner, id).keys()
  (list_id, number) = try keys.first_where(key => is_published(db, key.0))
  name = db.owners.get(id)?.name else panic("an invariant gives each vessel an owner")
  "{name} can't be merged into another owner, since its vessel {number} has been published on {title_of(db, list_id)}, and a published list never changes."
}

fn is_published(db: State, list_id: Str) -> Bool {
  db.lists.read(list_id, list => list.stage is not :draft) == true
}

fn title_of(db: State, list_id: Str) -> Text {
  db.lists.read(list_id, list => list.terms.title())
    else panic("an invariant puts each vessel on a list")
}

fn vessels_of(db: State, id: Str) -> List<ListedVessel> {
  db.vessels.all_with_key(it => it.owner, id).to_list().map(((key, saved)) => ListedVessel {
    list_id: key.0,
    list: title_of(db, key.0),
    number: key.1,
    name: saved.name,
    share: saved.share,
  })
}

// It's different whenever the duplicate's name, its vessels or those who act for it are.
fn version(db: State, id: Str) -> DuplicateVersion {
  var text = "{owners.get(db, id).name}\n"
  for it in vessels_of(db, id) {
    text.add("{it.list_id}\t{it.list}\t{it.number}\t{it.name}\t{it.share}\n")
  }

  for (user_id, _) in db.representatives.all_with_key(it => it.owner, id).keys() {
    text.add("{user_id}\n")
  }

  DuplicateVersion { id, digest: codec.hex(sha256.sha256(text)) }
}
