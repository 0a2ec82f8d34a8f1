// What the server saves, and the rules that it follows. Rows are held in memory, and each change is
// synced to a log on disk before the reply is sent.
import server/members
import server/private_rows { Private }
import server/saved_state
import server/store
import ../share/allocation { Allocation }
import ../share/fleet { Amount, Name, Share, VesselNumber }
import ../share/spelling { name_key }
import ../share/stage { Stage }
import ../share/terms { Terms }
import ./audit
import ./consistency
import ./procedure
import ./roles { Role }
import ./transfer_procedure

// A form shows the message that follows each `where`.
pub type UserName = Text
  where not it.is_blank() and it.char_count() <= 100, "Enter a name of up to 100 characters."

pub data QuotaList { terms: Terms, stage: Stage = :draft }

// Two lists for one species and year would give the same catch away twice.
pub data ListIndexes { title: store.Index<Text> }

pub ListIndexes is store.Indexes<Text, QuotaList> {
  fn add_keys(edit self, _id: Text, list: QuotaList) {
    if list.stage is :withdrawn(_) { return }
    @title.add_unique(name_key(list.terms.title()))
  }
}

pub data Owner { name: Name }

// An owner who was entered twice could have the cap twice over.
pub data OwnerIndexes { name: store.Index<Text> }

pub OwnerIndexes is store.Indexes<Text, Owner> {
  fn add_keys(edit self, _id: Text, owner: Owner) { @name.add_unique(name_key(owner.name)) }
}

// A user's id, and the id of an owner whom they act for.
pub type RepresentativeKey = (Text, Text)

// `named_by` is the officer's user id.
pub data Representative { named_by: Text, since: Moment }

pub data RepresentativeIndexes { owner: store.Index<Text> }

pub RepresentativeIndexes is store.Indexes<RepresentativeKey, Representative> {
  fn add_keys(edit self, key: RepresentativeKey, _row: Representative) { @owner.add(key.1) }
}

// A list's id, and a vessel's number.
pub type VesselKey = (Text, Int)

pub data Vessel { name: Name, owner_id: Text, share: Share }

pub data VesselIndexes { owner: store.Index<Text> }

pub VesselIndexes is store.Indexes<VesselKey, Vessel> {
  fn add_keys(edit self, _key: VesselKey, vessel: Vessel) { @owner.add(vessel.owner_id) }
}

// Published figures are saved whole, so that no later change to a name or to the code alters them.
// `by` is the officer's user id. A final list also has the transfers that were upheld.
pub data Publication {
  terms: Terms,
  figures: Allocation,
  at: Moment,
  by: Text,
  transfers: List<fleet.Transfer> = [],
}

// An objection that asks for a corrected share. This and its table were saved under their names
// before there were transfers. `authors` has the user id of whoever lodged it, and then of any
// others who have changed it.
pub data Objection {
  share: Share,
  authors: List<Text>,
  lodged_at: Moment,
  decision: Decision? = none,
  reopened_at: Moment? = none,  // when the office last took a decision back
}

// A list's id, the number of the vessel that buys, and that of the one that sells.
pub type TransferKey = (Text, VesselNumber, VesselNumber)

// An objection that moves share between two vessels. Its `authors` wrote for the buyer.
pub data Transfer {
  amount: Amount,
  authors: List<Text>,
  lodged_at: Moment,
  answer: Answer? = none,
  decision: Decision? = none,
  reopened_at: Moment? = none,
}

pub type Stance = agreed | disputed

// What a transfer's seller says. `authors` has the user id of everyone who has answered it, and
// `by` is the latest of them.
pub data Answer { stance: Stance, authors: List<Text>, by: Text, at: Moment }

pub type Verdict = upheld | rejected

// `by` is the officer's user id.
pub data Decision { verdict: Verdict, by: Text, at: Moment }

pub type Statement = Text
  where not it.is_blank() and it.char_count() <= 4_000,
    "Give the reasons, in up to 4,000 characters."

pub type State {
  // By user id. Other members are shown these, and never an email address.
  pub names: store.Table<Text, UserName> = store.Table(),
  pub lists: store.Table<Text, QuotaList, store.InMemory, ListIndexes> = store.Table(),  // by id
  pub owners: store.Table<Text, Owner, store.InMemory, OwnerIndexes> = store.Table(),    // by id
  pub representatives: store.Table<RepresentativeKey, Representative, store.InMemory, RepresentativeIndexes> =
    store.Table(),
  pub vessels: store.Table<VesselKey, Vessel, store.InMemory, VesselIndexes> = store.Table(),
  pub provisionals: store.Table<Text, Publication> = store.Table(),  // by list id
  pub finals: store.Table<Text, Publication> = store.Table(),        // by list id

  // The corrections. A vessel has at most one, so two can never ask for different shares for it.
  pub objections: store.Table<VesselKey, Objection> = store.Table(),

  // A correction's text, and the office's reply. Each belongs to the vessel's owner, and only
  // access.statement can read it.
  pub grounds: store.Table<VesselKey, Private<Statement>> = store.Table(),
  pub replies: store.Table<VesselKey, Private<Statement>> = store.Table(),

  pub transfers: store.Table<TransferKey, Transfer> = store.Table(),

  // A transfer's texts that belong to the buyer's owner.
  pub transfer_grounds: store.Table<TransferKey, Private<Statement>> = store.Table(),
  pub buyer_replies: store.Table<TransferKey, Private<Statement>> = store.Table(),

  // And those that belong to the seller's. There are none if that's the same owner.
  pub answers: store.Table<TransferKey, Private<Statement>> = store.Table(),
  pub seller_replies: store.Table<TransferKey, Private<Statement>> = store.Table(),
}

pub State is store.Tables

pub const database = saved_state.Database<State>.new()

// Users sign in with an email address that they've shown is theirs. Their session is in a cookie.
pub const store_options: saved_state.Options = saved_state.Options {
  members: members.Options {
    token_transport: :cookie,
    names: :confirmed_emails,
    top_role: Role.admin.rank(),  // so that an admin who leaves can be removed by another
  },
}

pub State is saved_state.Stored {
  keeps_members = true
  keeps_jobs = true
  staff_role = Role.officer.rank()  // The lowest rank for an export that takes `Staff`.

  // This runs after every change, whichever mutation, job or sign-up made it. If a rule is broken,
  // nothing is saved. The tests in rule_tests/ break each rule on purpose.
  fn rules(before: State, after: State, edit tx: saved_state.Tx) {
    // A new table won't compile until it's listed here, so give it a rule.
    State {
      names,
      lists: _,
      owners: _,
      representatives: _,
      vessels: _,
      provisionals: _,
      finals: _,
      objections: _,
      grounds: _,
      replies: _,
      transfers: _,
      transfer_grounds: _,
      buyer_replies: _,
      answers: _,
      seller_replies: _,
    } = after

    is_office = tx.role >= Role.officer.rank()
    only_own_name = names.all_changes(before.names, (member_id, _, _) => member_id == tx.user_id)
    tx.guard_rule("only the office can set someone else's name", only_own_name or is_office)

    // One `proved require` has to stay in this function. That's what passes those of the groups
    // below on to each mutation, where they can be proved.
    kept_records = tx.keeps_rule(
      "only the office keeps the records",
      is_office or procedure.has_same_records(before, after),
    )
    proved require kept_records

    role_rules(before, after, edit tx)
    publication_rules(before, after, edit tx)
    correction_rules(before, after, edit tx)
    transfer_rules(before, after, edit tx)
    figure_rules(before, after, edit tx)
  }

  // These hold of all the rows, so a new release tests them on the rows that it starts with.
  fn invariants(before: State, after: State, edit checks: saved_state.Checks) {
    kept_figures = checks.keeps_rule(
      "published figures add up, with no owner over the cap",
      consistency.has_sound_figures(before, after),
    )
    proved require kept_figures

    kept_terms = checks.keeps_rule(
      "a list has just the figures that its stage calls for, under its own terms",
      consistency.publications_match_lists(before, after),
    )
    proved require kept_terms

    kept_texts = checks.keeps_rule(
      "an objection's text is kept for the vessel's owner",
      consistency.texts_are_their_owners(before, after),
    )
    proved require kept_texts

    kept_sides = checks.keeps_rule(
      "each of a transfer's texts is kept for its own side",
      consistency.transfer_texts_are_their_sides(before, after),
    )
    proved require kept_sides

    checks.guard_rule(
      "a provisional list has each recorded vessel once, with its owner and its share",
      consistency.provisionals_have_recorded_vessels(before, after),
    )
    checks.guard_rule("a vessel is on a list", consistency.vessels_have_lists(before, after))
    checks.guard_rule("a vessel has an owner", consistency.vessels_have_owners(before, after))
  }
}

// ## The groups of rules
// `keeps_rule` guards a change as it runs, and the `proved require` after it has the rule proved of
// every change too. That takes two lines, since a `proved require` can't run code itself.

fn role_rules(before: State, after: State, edit tx: saved_state.Tx) {
  kept_roles = tx.keeps_rule(
    "nobody in the office is named to act for an owner",
    procedure.names_no_officer(before, after, tx),
  )
  proved require kept_roles

  // This is only guarded, since a proof doesn't know that a change starts with no new roles.
  tx.guard_rule(
    "nobody who acts for an owner is given a role in the office",
    procedure.promotes_no_representative(after, tx),
  )

  kept_ties = tx.keeps_rule(
    "nobody takes themselves off an owner",
    procedure.keeps_own_ties(before, after, tx),
  )
  proved require kept_ties
}

fn publication_rules(before: State, after: State, edit tx: saved_state.Tx) {
  kept_order = tx.keeps_rule(
    "a list only moves forward, and owners get the time that they were promised",
    procedure.moves_in_order(before, after, tx.now),
  )
  proved require kept_order

  kept_published =
    tx.keeps_rule("what has been published never changes", procedure.keeps_published(before, after))
  proved require kept_published
}

fn correction_rules(before: State, after: State, edit tx: saved_state.Tx) {
  kept_pleas = tx.keeps_rule(
    "only a vessel's owner objects about it, and only in time",
    procedure.has_rightful_pleas(before, after, tx),
  )
  proved require kept_pleas

  kept_authors = tx.keeps_rule(
    "whoever writes an objection is recorded as an author of it",
    procedure.records_authors(before, after, tx),
  )
  proved require kept_authors

  kept_decisions = tx.keeps_rule(
    "only an officer with no part in an objection decides it",
    procedure.has_impartial_decisions(before, after, tx),
  )
  proved require kept_decisions

  kept_signatures = tx.keeps_rule(
    "a decision records who made it, and when",
    procedure.signs_decisions(before, after, tx),
  )
  proved require kept_signatures

  kept_deletions = tx.keeps_rule(
    "a text is deleted with its objection or its decision",
    procedure.deletes_ended_texts(before, after),
  )
  proved require kept_deletions
}

fn transfer_rules(before: State, after: State, edit tx: saved_state.Tx) {
  kept_pleas = tx.keeps_rule(
    "only the buyer's owner asks for a transfer, and only in time",
    transfer_procedure.has_rightful_pleas(before, after, tx),
  )
  proved require kept_pleas

  kept_amounts = tx.keeps_rule(
    "a transfer fits the recorded shares, and keeps its amount and its date",
    transfer_procedure.keeps_amount_and_date(before, after, tx),
  )
  proved require kept_amounts

  kept_answers = tx.keeps_rule(
    "only the seller's owner answers a transfer, and only while it's waiting",
    transfer_procedure.has_rightful_answers(before, after, tx),
  )
  proved require kept_answers

  kept_authors = tx.keeps_rule(
    "whoever writes for either side of a transfer is recorded as an author",
    transfer_procedure.records_authors(before, after, tx),
  )
  proved require kept_authors

  kept_decisions = tx.keeps_rule(
    "only an officer with no part on either side decides a transfer",
    transfer_procedure.has_impartial_decisions(before, after, tx),
  )
  proved require kept_decisions

  kept_signatures = tx.keeps_rule(
    "a transfer records who decided it and when, and when it was reopened",
    transfer_procedure.signs_decisions(before, after, tx),
  )
  proved require kept_signatures

  kept_hearings = tx.keeps_rule(
    "no transfer is upheld before its seller has answered, or had seven days to",
    transfer_procedure.hears_sellers(before, after, tx.now),
  )
  proved require kept_hearings

  kept_deletions = tx.keeps_rule(
    "a transfer's texts are deleted with it or its decision",
    transfer_procedure.deletes_ended_texts(before, after),
  )
  proved require kept_deletions
}

fn figure_rules(before: State, after: State, edit tx: saved_state.Tx) {
  kept_provisionals = tx.keeps_rule(
    "provisional figures divide the catch among the recorded vessels",
    audit.provisionals_follow_records(before, after),
  )
  proved require kept_provisionals

  kept_owners = tx.keeps_rule(
    "no provisional list is published with two owners who look alike",
    audit.provisionals_tell_owners_apart(before, after),
  )
  proved require kept_owners

  kept_finals = tx.keeps_rule(
    "a final list has every objection decided, and divides the catch anew by the upheld ones",
    audit.finals_follow_decisions(before, after),
  )
  proved require kept_finals

  // This is only guarded, since a proof doesn't know that a saved list has each vessel once.
  tx.guard_rule(
    "transfers never make or destroy share",
    audit.finals_keep_total_share(before, after),
  )
}
