// What the server saves, and the rules that it follows. Rows are held in memory, and each change is
// synced to a log on disk before the reply is sent.
import server/members
import server/saved_state
import server/store
import ../share/fleet { Name, Share }
import ../share/spelling { name_key }
import ../share/terms { Terms }
import ./roles { Role }

// A form shows the message that follows each `where`.
pub type UserName = Text
  where not it.is_blank() and it.char_count() <= 100, "Enter a name of up to 100 characters."

pub data QuotaList { terms: Terms }

// Two lists for one species and year would give the same catch away twice.
pub data ListIndexes { title: store.Index<Text> }

pub ListIndexes is store.Indexes<Text, QuotaList> {
  fn add_keys(edit self, _id: Text, list: QuotaList) {
    @title.add_unique(name_key(list.terms.title()))
  }
}

pub data Owner { name: Name }

// An owner who was entered twice could have the cap twice over.
pub data OwnerIndexes { name: store.Index<Text> }

pub OwnerIndexes is store.Indexes<Text, Owner> {
  fn add_keys(edit self, _id: Text, owner: Owner) { @name.add_unique(name_key(owner.name)) }
}

// A list's id, and a vessel's number.
pub type VesselKey = (Text, Int)

pub data Vessel { name: Name, owner_id: Text, share: Share }

pub data VesselIndexes { owner: store.Index<Text> }

pub VesselIndexes is store.Indexes<VesselKey, Vessel> {
  fn add_keys(edit self, _key: VesselKey, vessel: Vessel) { @owner.add(vessel.owner_id) }
}

pub type State {
  // By user id. Show these to others, and not email addresses.
  pub names: store.Table<Text, UserName> = store.Table(),
  pub lists: store.Table<Text, QuotaList, store.InMemory, ListIndexes> = store.Table(),  // by id
  pub owners: store.Table<Text, Owner, store.InMemory, OwnerIndexes> = store.Table(),    // by id
  pub vessels: store.Table<VesselKey, Vessel, store.InMemory, VesselIndexes> = store.Table(),
}

pub State is store.Tables

pub const database = saved_state.Database<State>.new()

// Users sign in with an email address that they've shown is theirs. Their session is in a cookie.
pub const store_options: saved_state.Options = saved_state.Options {
  members: members.Options {
    token_transport: :cookie,
    names: :confirmed_emails,
    top_role: Role.admin.rank(),  // so that an admin who leaves can be removed by another
  },
}

pub State is saved_state.Stored {
  keeps_members = true
  keeps_jobs = true
  staff_role = Role.officer.rank()  // The lowest rank for an export that takes `Staff`.

  // This runs after every change, whichever mutation, job or sign-up made it. If a rule is broken,
  // nothing is saved. state.tests breaks each rule on purpose.
  fn rules(before: State, after: State, edit tx: saved_state.Tx) {
    // A new table won't compile until it's listed here.
    State { names, lists, owners, vessels } = after
    is_office = tx.role >= Role.officer.rank()

    only_own_name = names.all_changes(before.names, (member_id, _, _) => member_id == tx.user_id)
    tx.guard_rule("only the office can set someone else's name", only_own_name or is_office)

    same_records = lists.all_changes(before.lists, (_, _, _) => false)
      and owners.all_changes(before.owners, (_, _, _) => false)
      and vessels.all_changes(before.vessels, (_, _, _) => false)
    tx.guard_rule("only the office keeps the records", is_office or same_records)
  }

  // These hold of all the rows, so a new release tests them on the rows that it starts with.
  fn invariants(before: State, after: State, edit checks: saved_state.Checks) {
    State { lists, owners, vessels, .. } = after

    has_list = vessels.all_changes(
      before.vessels,
      (key, _, vessel) => vessel is none or lists.has(key.0),
    )
      and lists.all_changes(
        before.lists,
        (id, _, _) => lists.has(id) or vessels.count_under(id) == 0,
      )
    checks.guard_rule("a vessel is on a list", has_list)

    has_owner = vessels.all_new_values(
      before.vessels,
      vessel => vessel.owner_id,
      id => owners.has(id),
    )
      and owners.all_changes(
        before.owners,
        (id, _, _) => owners.has(id) or vessels.count_by(it => it.owner, id) == 0,
      )
    checks.guard_rule("a vessel has an owner", has_owner)
  }
}
