// What the server saves, and the rules that it follows. Rows are held in memory, and each change is
// synced to a log on disk before the reply is sent.
import unicode
import server/members
import server/saved_state
import server/store
import ../share/terms { Terms }
import ./roles { Role }

// A form shows the message that follows each `where`.
pub type UserName = Text
  where not it.is_blank() and it.char_count() <= 100, "Enter a name of up to 100 characters."

pub data QuotaList { terms: Terms }

// Two lists for one species and year would give the same catch away twice.
pub data ListIndexes { title: store.Index<Text> }

pub ListIndexes is store.Indexes<Text, QuotaList> {
  fn add_keys(edit self, _id: Text, list: QuotaList) {
    @title.add_unique(name_key(list.terms.title()))
  }
}

// Names that differ only in their capitals or their spacing have the same key.
pub fn name_key(name: Str) -> Text { unicode.name_key(tidy(name)) }

pub fn tidy(name: Str) -> Text {
  unicode.trim(name.replace("\u{a0}", " ")).words().list().join(" ")
}

pub type State {
  // By user id. Show these to others, and not email addresses.
  pub names: store.Table<Text, UserName> = store.Table(),
  pub lists: store.Table<Text, QuotaList, store.InMemory, ListIndexes> = store.Table(),  // by id
}

pub State is store.Tables

pub const database = saved_state.Database<State>.new()

// Users sign in with an email address that they've shown is theirs. Their session is in a cookie.
pub const store_options: saved_state.Options = saved_state.Options {
  members: members.Options {
    token_transport: :cookie,
    names: :confirmed_emails,
    top_role: Role.admin.rank(),  // so that an admin who leaves can be removed by another
  },
}

pub State is saved_state.Stored {
  keeps_members = true
  keeps_jobs = true
  staff_role = Role.officer.rank()  // The lowest rank for an export that takes `Staff`.

  // This runs after every change, whichever mutation, job or sign-up made it. If a rule is broken,
  // nothing is saved. state.tests breaks each rule on purpose.
  fn rules(before: State, after: State, edit tx: saved_state.Tx) {
    // A new table won't compile until it's listed here.
    State { names, lists } = after
    is_office = tx.role >= Role.officer.rank()

    only_own_name = names.all_changes(before.names, (member_id, _, _) => member_id == tx.user_id)
    tx.guard_rule("only the office can set someone else's name", only_own_name or is_office)

    same_lists = lists.all_changes(before.lists, (_, _, _) => false)
    tx.guard_rule("only the office keeps the lists", is_office or same_lists)
  }
}
