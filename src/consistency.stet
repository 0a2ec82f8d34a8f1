// How saved rows have to agree with one another. `State.invariants` makes these tests.
import ./state { Publication, State }

pub fn has_sound_figures(before: State, after: State) -> Bool {
  after.provisionals.all_changes(before.provisionals, (_, _, it) => is_sound(it))
    and after.finals.all_changes(before.finals, (_, _, it) => is_sound(it))
}

// This adds the figures up for itself, and takes nothing from the code that worked them out.
fn is_sound(publication: Publication?) -> Bool {
  Publication { terms, figures, .. } = publication else return true
  totals = figures.holdings.map(holding => holding.quotas.sum(quota => quota.kg))
  figures.unassigned >= 0
    and totals.sum() + figures.unassigned == terms.allowed_catch
    and totals.all(total => total * 10_000 <= terms.allowed_catch * terms.cap.units)
}

pub fn texts_are_their_owners(before: State, after: State) -> Bool {
  has_own_grounds = after.grounds.all_changes(before.grounds, (key, _, text) => {
    text is none or text?.owner == after.vessels.get(key)?.owner_id
  })

  has_own_grounds and after.replies.all_changes(before.replies, (key, _, text) => {
    text is none or text?.owner == after.vessels.get(key)?.owner_id
  })
}

// A reference can be broken from either end.
pub fn vessels_have_lists(before: State, after: State) -> Bool {
  State { lists, vessels, .. } = after
  are_listed =
    vessels.all_changes(before.vessels, (key, _, vessel) => vessel is none or lists.has(key.0))
  are_listed
    and lists.all_changes(before.lists, (id, _, _) => lists.has(id) or vessels.count_under(id) == 0)
}

pub fn vessels_have_owners(before: State, after: State) -> Bool {
  State { owners, vessels, .. } = after
  are_owned =
    vessels.all_new_values(before.vessels, vessel => vessel.owner_id, id => owners.has(id))
  are_owned and owners.all_changes(before.owners, (id, _, _) => {
    owners.has(id) or vessels.count_by(it => it.owner, id) == 0
  })
}
