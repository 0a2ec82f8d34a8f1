// How saved rows may change, apart from a transfer's, which are in transfer_procedure.stet.
// `State.rules` makes these tests after every change.
import server/saved_state { Tx }
import ../share/stage { Stage }
import ./roles { Role }
import ./state { Objection, State, VesselKey }

// ## The office's records

pub fn has_same_records(before: State, after: State) -> Bool {
  after.lists.all_changes(before.lists, (_, _, _) => false)
    and after.owners.all_changes(before.owners, (_, _, _) => false)
    and after.representatives.all_changes(before.representatives, (_, _, _) => false)
    and after.vessels.all_changes(before.vessels, (_, _, _) => false)
    and after.provisionals.all_changes(before.provisionals, (_, _, _) => false)
    and after.finals.all_changes(before.finals, (_, _, _) => false)
}

pub fn keeps_published(before: State, after: State) -> Bool {
  after.provisionals.all_old_rows(before.provisionals, _ => false)
    and after.finals.all_old_rows(before.finals, _ => false)
    and after.vessels.all_changes(before.vessels, (key, _, _) => not is_published(before, key.0))
    and after.lists.all_changes(before.lists, (id, earlier, later) => {
      not is_published(before, id) or earlier?.terms == later?.terms
    })
}

fn is_published(db: State, list_id: Str) -> Bool {
  db.lists.get(list_id) is some(list) and list.stage is not :draft
}

pub fn moves_in_order(before: State, after: State, now: Moment) -> Bool {
  after.lists.all_changes(
    before.lists,
    (_, earlier, later) => may_follow(earlier?.stage, later?.stage, now),
  )
}

// A list that doesn't exist has no stage.
fn may_follow(earlier: Stage?, later: Stage?, now: Moment) -> Bool {
  match (earlier, later) {
    (none, some(:draft)) | (some(:draft), none | some(:provisional(_))) => true
    (some(:provisional(promised)), some(:provisional(deadline))) => deadline >= promised
    (some(:provisional(deadline)), some(:final)) => now >= deadline
    (some(:provisional(_)), some(:withdrawn(_))) => true
    else => earlier == later
  }
}

// ## Roles
// The office reads and decides every objection, so nobody in it may act for an owner. These judge
// only what a change gives out, since an earlier release may have saved someone with both roles.

pub fn names_no_officer(before: State, after: State, tx: Tx) -> Bool {
  after.representatives.all_changes(before.representatives, (key, _, later) => {
    later is none or tx.members.get(key.0) is not some(member) or member.role < Role.officer.rank()
  })
}

pub fn promotes_no_representative(after: State, tx: Tx) -> Bool {
  tx.members.new_roles().all(given => {
    given.role < Role.officer.rank() or after.representatives.count_under(given.id) == 0
  })
}

// Who may decide goes by whom an officer acts for, which would mean nothing if they could end that
// by themselves. An owner who leaves the register has no vessel, and so no objection.
pub fn keeps_own_ties(before: State, after: State, tx: Tx) -> Bool {
  after.representatives.all_changes(before.representatives, (key, _, later) => {
    later is not none or key.0 != tx.user_id or not after.owners.has(key.1)
  })
}

// ## Corrections, which `State.objections` holds

pub fn has_rightful_pleas(before: State, after: State, tx: Tx) -> Bool {
  by_owner = after.objections.all_changes(before.objections, (key, earlier, later) => {
    asks_the_same(earlier, later) or may_plead(before, tx, key, is_withdrawal: later is none)
  })

  by_owner and after.grounds.all_changes(before.grounds, (key, _, text) => {
    may_plead(before, tx, key, is_withdrawal: text is none)
  })
}

// `may_decide` goes by a correction's authors, so whoever writes any of it has to stay among them.
pub fn records_authors(before: State, after: State, tx: Tx) -> Bool {
  are_kept = after.objections.all_changes(before.objections, (_, earlier, later) => {
    later is not some(correction)
      or asks_the_same(earlier, later)
      or (correction.authors.has(tx.user_id)
        and (earlier is not some(first) or first.authors.all(id => correction.authors.has(id))))
  })

  are_kept and after.grounds.all_changes(before.grounds, (key, _, text) => {
    text is none
      or (after.objections.get(key) is some(correction) and correction.authors.has(tx.user_id))
  })
}

// Whether the two differ only in what the office has done with them.
fn asks_the_same(earlier: Objection?, later: Objection?) -> Bool {
  earlier?.share == later?.share
    and earlier?.authors == later?.authors
    and earlier?.lodged_at == later?.lodged_at
}

// Whether this change may lodge, reword or withdraw a vessel's correction.
fn may_plead(before: State, tx: Tx, key: VesselKey, is_withdrawal: Bool) -> Bool {
  before.vessels.get(key) is some(vessel)
    and before.representatives.has((tx.user_id, vessel.owner_id))
    and before.lists.get(key.0)?.stage is some(:provisional(deadline))
    and (is_withdrawal or tx.now < deadline)
    and before.objections.get(key)?.decision is none
}

// No screen would show a text that was left behind, so nobody would know that it was still kept.
pub fn deletes_ended_texts(before: State, after: State) -> Bool {
  after.objections.all_changes(before.objections, (key, earlier, later) => {
    (later is not none or not after.grounds.has(key))
      and (earlier?.decision is none or later?.decision is not none or not after.replies.has(key))
  })
}

// ## Decisions on corrections

pub fn has_impartial_decisions(before: State, after: State, tx: Tx) -> Bool {
  after.replies.all_changes(before.replies, (key, _, _) => may_decide(before, tx, key))
    and after.objections.all_changes(before.objections, (key, earlier, later) => {
      stands_the_same(earlier, later) or may_decide(before, tx, key)
    })
}

pub fn signs_decisions(before: State, after: State, tx: Tx) -> Bool {
  after.objections.all_changes(before.objections, (_, earlier, later) => {
    later?.decision is not some(decision)
      or earlier?.decision == decision
      or (decision.by == tx.user_id and decision.at == tx.now)
  })
}

// An owner may withdraw a correction that was reopened, and the record of that goes with it.
fn stands_the_same(earlier: Objection?, later: Objection?) -> Bool {
  earlier?.decision == later?.decision
    and (later is none or earlier?.reopened_at == later?.reopened_at)
}

// Whether this change may decide a vessel's correction, or take its decision back.
fn may_decide(before: State, tx: Tx, key: VesselKey) -> Bool {
  tx.role >= Role.officer.rank()
    and before.lists.get(key.0)?.stage is some(:provisional(_))
    and before.objections.get(key) is some(correction)
    and not correction.authors.has(tx.user_id)
    and before.vessels.get(key) is some(vessel)
    and not before.representatives.has((tx.user_id, vessel.owner_id))
}
