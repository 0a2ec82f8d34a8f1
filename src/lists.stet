// The quota lists. Each divides one species' allowed catch for one fishing year.
import calls { Edit, Seen }
import server/backend { Now, Staff, Tx, User }
import ../share/allocation { Allocation }
import ../share/fleet { Transfer }
import ../share/spelling
import ../share/stage { Stage }
import ../share/terms { Terms }
import ./access
import ./figures
import ./roles { Role }
import ./state { QuotaList, State }

// The total that a list gives an owner whom this person acts for.
pub data OwnTotal { owner: Text, kg: Int }

// It counts only the objections that this person may know of.
pub data Summary {
  key id: Text,
  terms: Terms,
  stage: Stage,
  own_totals: List<OwnTotal> = [],
  waiting_objections: Int = 0,
}

export query all(user: User, db: State) -> List<Summary> {
  claim if succeeds {
    every it in result { is_open_to(db, user, it.id) }
  }

  access.lists(db, user).map(((id, list)) => summarize(db, user, id, list))
}

spec fn is_open_to(db: State, user: User, id: Str) -> Bool {
  db.lists.row(id) is some(saved)
    and (saved.stage is not :draft or user.role >= Role.officer.rank())
}

fn summarize(db: State, user: User, id: Str, list: QuotaList) -> Summary {
  owner_ids = access.own_owner_ids(db, user)
  var summary = Summary { id, terms: list.terms, stage: list.stage }
  match list.stage {
    :provisional(_) => {
      summary.own_totals = db.provisionals.read(id, it => totals_of(it.figures, owner_ids)) else []
      summary.waiting_objections = access.corrections(db, user, id)
          .count(((_, it)) => it.decision is none)
        + access.transfers(db, user, id).count(((_, it)) => it.decision is none)
    }
    :final =>
      summary.own_totals = db.finals.read(id, it => totals_of(it.figures, owner_ids)) else []
    :draft | :withdrawn(_) => {}
  }

  summary
}

fn totals_of(published: Allocation, owner_ids: [Text]) -> List<OwnTotal> {
  own = published.holdings.filter(holding => owner_ids.has(holding.owner.id))
  own.map(holding => OwnTotal { owner: holding.owner.name, kg: holding.kg() })
}

// The names of the owners whom this person acts for.
export query own_owners(user: User, db: State) -> List<Text> {
  access.own_owner_ids(db, user).filter_map(id => db.owners.get(id)).map(owner => Text(owner.name))
}

// All that's on a list's own screen.
pub data Sheet {
  id: Text,
  terms: Terms,
  stage: Stage,
  figures: Allocation,
  before_objections: Allocation?,  // the provisional figures, once there are final ones
  transfers: List<Transfer>,       // those that a final list upheld
  provisional_at: Moment?,
  final_at: Moment?,
  version: Version,
  look_alikes: List<List<Text>>,  // each set of owners that keeps a draft from being published
  may_manage: Bool,
  own_owner_ids: List<Text>,
}

// A list as an officer saw it. A mutation that takes one refuses if the list has changed since.
pub data Version { id: Text, digest: Text }

pub fn version(id: Str, terms: Terms, shown: Allocation) -> Version {
  Version { id, digest: figures.digest(terms, shown) }
}

export query one(user: User, db: State, id: Text) -> Sheet {
  claim if succeeds { is_open_to(db, user, id) }

  // What has been published is sent just as it was saved.
  claim if succeeds and db.provisionals.row(id) is some(earlier) {
    if db.finals.row(id) is some(later) {
      result.figures == later.figures
        and result.before_objections == earlier.figures
        and result.transfers == later.transfers
    } else {
      result.figures == earlier.figures
        and result.before_objections is none
        and result.transfers.is_empty()
    }
  }

  list = access.list(db, user, id)
  (provisional, final) = (db.provisionals.get(id), db.finals.get(id))
  shown = final?.figures else provisional?.figures else figures.drafted(db, id, list.terms)
  Sheet {
    id,
    terms: list.terms,
    stage: list.stage,
    figures: shown,
    before_objections: if final is none { none } else { provisional?.figures },
    transfers: final?.transfers else [],
    provisional_at: provisional?.at,
    final_at: final?.at,
    version: version(id, list.terms, shown),
    look_alikes: if list.stage is :draft { figures.look_alikes(shown) } else { [] },
    may_manage: access.is_office(user),
    own_owner_ids: access.own_owner_ids(db, user),
  }
}

// This goes by the server's clock. It's apart from the sheet, since a page that follows a query
// which takes `now` has it run every few seconds.
export query takes_objections(user: User, db: State, now: Now, id: Text) -> Bool {
  access.list(db, user, id).stage.takes_objections(now)
}

export mutation create(_: Staff, edit db: State, edit tx: Tx, terms: Terms) -> Text {
  id = tx.new_id()
  check_title_is_free(db, id, terms)
  db.lists.insert(id, QuotaList { terms })
  id
}

export mutation change_terms(
  officer: Staff,
  edit db: State,
  id: Text,
  change: Edit<Terms>,
) -> Terms {
  list = access.draft(db, officer, id)
  terms = change.over(list.terms)
  check_title_is_free(db, id, terms)
  db.lists.put(id, QuotaList { ..list, terms })
  terms
}

export mutation discard(officer: Staff, edit db: State, seen: Seen<Version>) {
  id = seen.value.id
  list = access.draft(db, officer, id)
  seen.check_unchanged(version(id, list.terms, figures.drafted(db, id, list.terms)))
  for key in db.vessels.all().under(id).keys() { db.vessels.remove(key) }
  db.lists.remove(id)
}

fn check_title_is_free(db: State, id: Str, terms: Terms) {
  (other_id, other) = db.lists.find(it => it.title, spelling.name_key(terms.title())) else return
  if other_id != id {
    fail calls.invalid("There's already a list for {other.terms.title()}.", field: "species")
  }
}
