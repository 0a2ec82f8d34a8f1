// How saved rows have to agree with one another. `State.invariants` makes these tests.
import server/private_rows { Private }
import server/store
import ../share/allocation { Allocation }
import ../share/fleet { Vessel }
import ../share/terms { Terms }
import ./state { Publication, State, Statement, TransferKey, VesselKey }

pub fn has_sound_figures(before: State, after: State) -> Bool {
  after.provisionals.all_changes(before.provisionals, (_, _, it) => is_sound(it))
    and after.finals.all_changes(before.finals, (_, _, it) => is_sound(it))
}

fn is_sound(publication: Publication?) -> Bool {
  Publication { terms, figures, .. } = publication else return true
  are_sound(terms, figures)
}

// This adds the figures up for itself, and takes nothing from the code that worked them out.
pub fn are_sound(terms: Terms, figures: Allocation) -> Bool {
  totals = figures.holdings.map(holding => holding.quotas.sum(quota => quota.kg))
  figures.unassigned >= 0
    and totals.sum() + figures.unassigned == terms.allowed_catch
    and totals.all(total => total * 10_000 <= terms.allowed_catch * terms.cap.units)
    and figures.holdings.all(holding => holding.quotas.all(quota => quota.kg >= 0))
    and has_one_holding_per_owner(figures)
}

// Without this, a holding's total wouldn't be its owner's, who could have the cap twice over.
fn has_one_holding_per_owner(figures: Allocation) -> Bool {
  owner_ids = figures.holdings.map(holding => holding.owner.id)
  Set.of(owner_ids).size == owner_ids.size and figures.holdings.all(holding => {
    holding.quotas.all(quota => quota.vessel.owner.id == holding.owner.id)
  })
}

// These are `allocate`'s own claims.
pub proof fn allocation_is_sound(terms: Terms, vessels: [Vessel], figures: Allocation) {
  require allocation.adds_up(figures, terms), allocation.keeps_cap(figures, terms)
  require allocation.has_no_negative_quota(figures)
  require allocation.lists_each_vessel_under_its_owner(figures, vessels)
  claim are_sound(terms, figures)

  prove figures.holdings.map(holding => holding.owner.id).all_distinct(id => id)
  prove every holding in figures.holdings {
    every i in 0..holding.quotas.size {
      holding.quotas.map(it => it.vessel)[i].owner.id == holding.owner.id
    }
  }
}

// A proof starts from any rows at all, so this only asks that a change doesn't make them disagree.
// They agree in the empty State that a start compares with, so a start tests every list.
pub fn publications_match_lists(before: State, after: State) -> Bool {
  after.lists.all_changes(before.lists, (id, _, _) => still_matches(before, after, id))
    and after.provisionals.all_changes(
      before.provisionals,
      (id, _, _) => still_matches(before, after, id),
    )
    and after.finals.all_changes(before.finals, (id, _, _) => still_matches(before, after, id))
}

fn still_matches(before: State, after: State, list_id: Str) -> Bool {
  matches_list(after, list_id) or not matches_list(before, list_id)
}

// A list's screen shows whichever figures are saved, so any that came early would be published.
fn matches_list(db: State, list_id: Str) -> Bool {
  provisional = db.provisionals.read(list_id, it => copy it.terms)
  final = db.finals.read(list_id, it => copy it.terms)
  list = db.lists.get(list_id) else return provisional is none and final is none
  match list.stage {
    :draft => provisional is none and final is none
    :provisional(_) | :withdrawn(_) => provisional == list.terms and final is none
    :final => provisional == list.terms and final == list.terms
  }
}

// `State.rules` asks more of a new list. This also covers those that an earlier release published,
// from which their final figures will be worked out.
pub fn provisionals_have_recorded_vessels(before: State, after: State) -> Bool {
  after.provisionals.all_changes(before.provisionals, (id, _, publication) => {
    listed = publication?.figures.vessels() else return true
    listed.map(it => Int(it.number)).sorted()
        == after.vessels.all().under(id).keys().map(key => key.1)
      and listed.all(
        it => after.vessels.get((id, it.number))
          == state.Vessel { name: it.name, owner_id: it.owner.id, share: it.share }
      )
  })
}

pub fn texts_are_their_owners(before: State, after: State) -> Bool {
  after.grounds.all_changes(before.grounds, (key, _, text) => is_kept_for(after, text, key))
    and after.replies.all_changes(before.replies, (key, _, text) => is_kept_for(after, text, key))
}

pub fn transfer_texts_are_their_sides(before: State, after: State) -> Bool {
  are_kept_for(after, before.transfer_grounds, after.transfer_grounds, buyer_of)
    and are_kept_for(after, before.buyer_replies, after.buyer_replies, buyer_of)
    and are_kept_for(after, before.answers, after.answers, seller_of)
    and are_kept_for(after, before.seller_replies, after.seller_replies, seller_of)
}

fn buyer_of(key: TransferKey) -> VesselKey { (key.0, key.1) }
fn seller_of(key: TransferKey) -> VesselKey { (key.0, key.2) }

type TransferTexts = store.Table<TransferKey, Private<Statement>>

fn are_kept_for(
  db: State,
  earlier: TransferTexts,
  later: TransferTexts,
  side: fn(TransferKey) -> VesselKey,
) -> Bool {
  later.all_changes(earlier, (key, _, text) => is_kept_for(db, text, side(key)))
}

fn is_kept_for(db: State, text: Private<Statement>?, key: VesselKey) -> Bool {
  text is none or text?.owner == db.vessels.get(key)?.owner_id
}

// A reference can be broken from either end.
pub fn vessels_have_lists(before: State, after: State) -> Bool {
  State { lists, vessels, .. } = after
  are_listed =
    vessels.all_changes(before.vessels, (key, _, vessel) => vessel is none or lists.has(key.0))
  are_listed
    and lists.all_changes(before.lists, (id, _, _) => lists.has(id) or vessels.count_under(id) == 0)
}

pub fn vessels_have_owners(before: State, after: State) -> Bool {
  State { owners, vessels, .. } = after
  are_owned =
    vessels.all_new_values(before.vessels, vessel => vessel.owner_id, id => owners.has(id))
  are_owned and owners.all_changes(before.owners, (id, _, _) => {
    owners.has(id) or vessels.count_by(it => it.owner, id) == 0
  })
}
