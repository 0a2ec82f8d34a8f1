// The tests in this folder break each rule in `State.rules` and `State.invariants` on purpose. The
// mutations never do, so nothing else would notice if a rule were weakened or removed.
//
// This file has the rows that they start from. A name such as `published` or `with_answer` gives a
// State, and a verb such as `publish` or `agree` edits one.
import server/private_rows { Private }
import server/saved_state
import ../../share/allocation { Allocation }
import ../../share/fleet { Share }
import ../../share/stage { Stage }
import ../../share/terms { Terms }
import ../roles { Role }
import ../state {
  Answer, Decision, Objection, Owner, Publication, QuotaList, Representative, State, Statement,
  Transfer, TransferKey, Verdict, Vessel, VesselKey,
}

// Returns the name of a rule that `user_id` would break by this edit, or "" if there's none. The
// user "office" is an officer.
pub fn broken_rule(
  before: State,
  user_id: Str,
  now: Moment = Moment.epoch(),
  make_edit: fn(edit State),
) -> Text {
  role = if user_id == "office" { Role.officer } else { Role.member }
  var after = copy before, tx = saved_state.fake_tx(user_id, now, role.rank())
  make_edit(edit after)
  saved_state.run_rules(before, after, edit tx)
  if tx.broken_rule is some(rule) { "{rule.text()}" } else { "" }
}

pub fn rule_broken_by_final(before: State, figures: Publication) -> Text {
  broken_rule(before, "office", deadline, db => {
    db.finals.put("cod", figures)
    set_stage(edit db, :final)
  })
}

pub const out_of_order =
  "a list only moves forward, and owners get the time that they were promised"

pub const not_as_decided =
  "a final list has every objection decided, and divides the catch anew by the upheld ones"

// ## A list with one vessel

pub const cod = Terms { species: "Cod", year: 2027, allowed_catch: 1_000, cap: 60 }
pub const deadline = Moment.epoch() + 24h
pub const named = Representative { named_by: "office", since: Moment.epoch() }
pub const alda = fleet.Owner { id: "alda", name: "Alda" }
pub const asdis = fleet.Vessel { number: 1, name: "Ásdís", owner: alda, share: 5 }
pub const recorded_asdis = Vessel { name: "Ásdís", owner_id: "alda", share: 5 }

// A draft whose only vessel is Alda's Ásdís. Ann acts for Alda.
pub fn drafted() -> State {
  var db = State {}
  db.lists.put("cod", QuotaList { terms: cod })
  db.owners.put("alda", Owner { name: "Alda" })
  db.vessels.put(("cod", 1), recorded_asdis)
  db.representatives.put(("ann", "alda"), named)
  db
}

// The cap holds Alda at 600 kg, and nobody can take the rest.
pub fn publication(kg: Int = 600, unassigned: Int = 400, share: Share = 5) -> Publication {
  quota = allocation.Quota { vessel: fleet.Vessel { ..asdis, share }, kg }
  holding = allocation.Holding { owner: alda, is_capped: true, quotas: [quota] }
  Publication {
    terms: cod,
    figures: Allocation { holdings: [holding], unassigned },
    at: Moment.epoch(),
    by: "office",
  }
}

pub fn set_stage(edit db: State, stage: Stage) {
  db.lists.put("cod", QuotaList { terms: cod, stage })
}

pub fn publish(edit db: State, figures: Publication) {
  db.provisionals.put("cod", figures)
  set_stage(edit db, :provisional(deadline))
}

pub fn published() -> State {
  var db = drafted()
  publish(edit db, publication())
  db
}

// ## A correction of that vessel's share

pub const about_asdis: VesselKey = ("cod", 1)
pub const correction = Objection { share: 6, authors: ["ann"], lodged_at: Moment.epoch() }

pub fn put_grounds(edit db: State, owner_id: Str, text: Statement) {
  db.grounds.put(about_asdis, Private(owner_id, text))
}

pub fn objected() -> State {
  var db = published()
  db.objections.put(about_asdis, correction)
  put_grounds(edit db, "alda", "It's wrong.")
  db
}

pub fn uphold(edit db: State) {
  decision = Decision { verdict: :upheld, by: "office", at: Moment.epoch() }
  _ = db.objections.update(about_asdis, it => { it.decision = decision })
}

pub fn mark_reopened(edit db: State) {
  _ = db.objections.update(about_asdis, it => { it.reopened_at = Moment.epoch() })
}

// ## A list with two owners

pub const brim = fleet.Owner { id: "brim", name: "Brim" }
pub const dogg = fleet.Vessel { number: 2, name: "Dögg", owner: brim, share: 5 }

// Brim has a vessel too, so each owner gets 500 kg. Another list has a vessel of its own.
pub fn drafted_for_two() -> State {
  var db = drafted()
  db.owners.put("brim", Owner { name: "Brim" })
  db.vessels.put(("cod", 2), Vessel { name: "Dögg", owner_id: "brim", share: 5 })
  db.lists.put("cod2", QuotaList { terms: Terms { ..cod, year: 2028 } })
  db.vessels.put(("cod2", 3), recorded_asdis)
  db
}

// Figures that are sound, and right for these vessels.
pub fn among(vessels: [fleet.Vessel]) -> Publication {
  Publication { ..publication(), figures: allocation.allocate(cod, vessels) }
}

// Bo acts for Brim.
pub fn published_for_two() -> State {
  var db = drafted_for_two()
  publish(edit db, among([asdis, dogg]))
  db.representatives.put(("bo", "brim"), named)
  db
}

// ## A transfer between them

// Alda's Ásdís buys from Brim's Dögg.
pub const sale: TransferKey = ("cod", 1, 2)
pub const transfer = Transfer { amount: 2, authors: ["ann"], lodged_at: Moment.epoch() }
pub const agreement = Answer { stance: :agreed, authors: ["bo"], by: "bo", at: Moment.epoch() }

pub fn text_for(owner_id: Str, text: Statement = "So it was.") -> Private<Statement> {
  Private(owner_id, text)
}

pub fn lodge_transfer(edit db: State) {
  db.transfers.put(sale, transfer)
  db.transfer_grounds.put(sale, text_for("alda"))
}

pub fn set_answer(edit db: State, answer: Answer?) {
  _ = db.transfers.update(sale, it => { it.answer = answer })
}

pub fn agree(edit db: State) {
  set_answer(edit db, agreement)
  db.answers.put(sale, text_for("brim"))
}

pub fn decide_transfer(edit db: State, verdict: Verdict, at: Moment = Moment.epoch()) {
  _ = db.transfers.update(sale, it => { it.decision = Decision { verdict, by: "office", at } })
}

pub fn reject_transfer(edit db: State) { decide_transfer(edit db, :rejected) }

pub fn with_transfer() -> State {
  var db = published_for_two()
  lodge_transfer(edit db)
  db
}

pub fn with_answer() -> State {
  var db = with_transfer()
  agree(edit db)
  db
}

pub fn with_rejection() -> State {
  var db = with_transfer()
  reject_transfer(edit db)
  db
}
