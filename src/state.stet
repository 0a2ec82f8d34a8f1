// What the server saves, and the rules that it follows. Rows are held in memory, and each change is
// synced to a log on disk before the reply is sent.
import server/members
import server/private_rows { Private }
import server/saved_state
import server/store
import ../share/allocation { Allocation }
import ../share/fleet { Name, Share }
import ../share/spelling { name_key }
import ../share/stage { Stage }
import ../share/terms { Terms }
import ./procedure
import ./roles { Role }

// A form shows the message that follows each `where`.
pub type UserName = Text
  where not it.is_blank() and it.char_count() <= 100, "Enter a name of up to 100 characters."

pub data QuotaList { terms: Terms, stage: Stage = :draft }

// Two lists for one species and year would give the same catch away twice.
pub data ListIndexes { title: store.Index<Text> }

pub ListIndexes is store.Indexes<Text, QuotaList> {
  fn add_keys(edit self, _id: Text, list: QuotaList) {
    if list.stage is :withdrawn(_) { return }
    @title.add_unique(name_key(list.terms.title()))
  }
}

pub data Owner { name: Name }

// An owner who was entered twice could have the cap twice over.
pub data OwnerIndexes { name: store.Index<Text> }

pub OwnerIndexes is store.Indexes<Text, Owner> {
  fn add_keys(edit self, _id: Text, owner: Owner) { @name.add_unique(name_key(owner.name)) }
}

// A user's id, and the id of an owner whom they act for.
pub type RepresentativeKey = (Text, Text)

// `named_by` is the officer's user id.
pub data Representative { named_by: Text, since: Moment }

pub data RepresentativeIndexes { owner: store.Index<Text> }

pub RepresentativeIndexes is store.Indexes<RepresentativeKey, Representative> {
  fn add_keys(edit self, key: RepresentativeKey, _row: Representative) { @owner.add(key.1) }
}

// A list's id, and a vessel's number.
pub type VesselKey = (Text, Int)

pub data Vessel { name: Name, owner_id: Text, share: Share }

pub data VesselIndexes { owner: store.Index<Text> }

pub VesselIndexes is store.Indexes<VesselKey, Vessel> {
  fn add_keys(edit self, _key: VesselKey, vessel: Vessel) { @owner.add(vessel.owner_id) }
}

// Published figures are saved whole, so that no later change to a name or to the code alters them.
// `by` is the officer's user id.
pub data Publication { terms: Terms, figures: Allocation, at: Moment, by: Text }

// `authors` has the user id of whoever lodged it, and then of any others who have changed it.
pub data Objection {
  share: Share,
  authors: List<Text>,
  lodged_at: Moment,
  decision: Decision? = none,
  reopened_at: Moment? = none,  // when the office last took a decision back
}

pub type Verdict = upheld | rejected

// `by` is the officer's user id.
pub data Decision { verdict: Verdict, by: Text, at: Moment }

pub type Statement = Text
  where not it.is_blank() and it.char_count() <= 4_000,
    "Give the reasons, in up to 4,000 characters."

pub type State {
  // By user id. Show these to others, and not email addresses.
  pub names: store.Table<Text, UserName> = store.Table(),
  pub lists: store.Table<Text, QuotaList, store.InMemory, ListIndexes> = store.Table(),  // by id
  pub owners: store.Table<Text, Owner, store.InMemory, OwnerIndexes> = store.Table(),    // by id
  pub representatives: store.Table<RepresentativeKey, Representative, store.InMemory, RepresentativeIndexes> =
    store.Table(),
  pub vessels: store.Table<VesselKey, Vessel, store.InMemory, VesselIndexes> = store.Table(),
  pub provisionals: store.Table<Text, Publication> = store.Table(),  // by list id
  pub finals: store.Table<Text, Publication> = store.Table(),        // by list id

  // A vessel has at most one objection, so two can never ask for different shares for it.
  pub objections: store.Table<VesselKey, Objection> = store.Table(),

  // An objection's text, and the office's reply. Each belongs to the vessel's owner, and only
  // access.statement can read it.
  pub grounds: store.Table<VesselKey, Private<Statement>> = store.Table(),
  pub replies: store.Table<VesselKey, Private<Statement>> = store.Table(),
}

pub State is store.Tables

pub const database = saved_state.Database<State>.new()

// Users sign in with an email address that they've shown is theirs. Their session is in a cookie.
pub const store_options: saved_state.Options = saved_state.Options {
  members: members.Options {
    token_transport: :cookie,
    names: :confirmed_emails,
    top_role: Role.admin.rank(),  // so that an admin who leaves can be removed by another
  },
}

pub State is saved_state.Stored {
  keeps_members = true
  keeps_jobs = true
  staff_role = Role.officer.rank()  // The lowest rank for an export that takes `Staff`.

  // This runs after every change, whichever mutation, job or sign-up made it. If a rule is broken,
  // nothing is saved. state.tests breaks each rule on purpose.
  fn rules(before: State, after: State, edit tx: saved_state.Tx) {
    // A new table won't compile until it's listed here.
    State {
      names,
      lists,
      owners,
      representatives,
      vessels,
      provisionals,
      finals,
      objections,
      grounds,
      replies,
    } = after

    is_office = tx.role >= Role.officer.rank()

    only_own_name = names.all_changes(before.names, (member_id, _, _) => member_id == tx.user_id)
    tx.guard_rule("only the office can set someone else's name", only_own_name or is_office)

    same_records = lists.all_changes(before.lists, (_, _, _) => false)
      and owners.all_changes(before.owners, (_, _, _) => false)
      and representatives.all_changes(before.representatives, (_, _, _) => false)
      and vessels.all_changes(before.vessels, (_, _, _) => false)
      and provisionals.all_changes(before.provisionals, (_, _, _) => false)
      and finals.all_changes(before.finals, (_, _, _) => false)
    tx.guard_rule("only the office keeps the records", is_office or same_records)

    in_order = lists.all_changes(before.lists, (_, old_list, new_list) => {
      procedure.may_follow(old_list?.stage, new_list?.stage, tx.now)
    })

    tx.guard_rule(
      "a list only moves forward, and owners get the time that they were promised",
      in_order,
    )

    stays_published = provisionals.all_old_rows(before.provisionals, _ => false)
      and finals.all_old_rows(before.finals, _ => false)
      and lists.all_changes(before.lists, (id, old_list, new_list) => {
        not before.is_published(id) or old_list?.terms == new_list?.terms
      })
      and vessels.all_changes(before.vessels, (key, _, _) => not before.is_published(key.0))
    tx.guard_rule("what has been published never changes", stays_published)

    by_its_owner = objections.all_changes(before.objections, (key, earlier, later) => {
      procedure.asks_the_same(earlier, later)
        or procedure.may_plead(before, tx, key, is_withdrawal: later is none)
    })
      and grounds.all_changes(before.grounds, (key, _, text) => {
        procedure.may_plead(before, tx, key, is_withdrawal: text is none)
      })

    tx.guard_rule("only a vessel's owner objects about it, and only in time", by_its_owner)

    impartially = objections.all_changes(before.objections, (key, earlier, later) => {
      earlier?.decision == later?.decision or procedure.may_decide(before, tx, key)
    }) and replies.all_changes(before.replies, (key, _, _) => procedure.may_decide(before, tx, key))

    tx.guard_rule("only an officer with no part in an objection decides it", impartially)

    follows_decisions = lists.all_changes(before.lists, (id, _, list) => {
      list?.stage != :final or procedure.follows_decisions(after, id)
    })

    tx.guard_rule(
      "a final list has every objection decided, and just the upheld shares changed",
      follows_decisions,
    )
  }

  // These hold of all the rows, so a new release tests them on the rows that it starts with.
  fn invariants(before: State, after: State, edit checks: saved_state.Checks) {
    State { lists, owners, vessels, provisionals, finals, grounds, replies, .. } = after

    has_list = vessels.all_changes(
      before.vessels,
      (key, _, vessel) => vessel is none or lists.has(key.0),
    )
      and lists.all_changes(
        before.lists,
        (id, _, _) => lists.has(id) or vessels.count_under(id) == 0,
      )
    checks.guard_rule("a vessel is on a list", has_list)

    has_owner = vessels.all_new_values(
      before.vessels,
      vessel => vessel.owner_id,
      id => owners.has(id),
    )
      and owners.all_changes(
        before.owners,
        (id, _, _) => owners.has(id) or vessels.count_by(it => it.owner, id) == 0,
      )
    checks.guard_rule("a vessel has an owner", has_owner)

    is_owners = grounds.all_changes(before.grounds, (key, _, text) => {
      text is none or text?.owner == vessels.get(key)?.owner_id
    })
      and replies.all_changes(before.replies, (key, _, text) => {
        text is none or text?.owner == vessels.get(key)?.owner_id
      })

    checks.guard_rule("an objection's text is kept for the vessel's owner", is_owners)

    is_sound = provisionals.all_changes(before.provisionals, (_, _, it) => procedure.is_sound(it))
      and finals.all_changes(before.finals, (_, _, it) => procedure.is_sound(it))
    checks.guard_rule("published figures add up, with no owner over the cap", is_sound)
  }
}

fn State.is_published(self, list_id: Str) -> Bool {
  @lists.get(list_id) is some(list) and list.stage is not :draft
}
