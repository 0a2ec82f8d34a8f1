// These tests break each rule in `State.rules` on purpose. The mutations never do, so nothing else
// would notice if a rule were weakened or removed.

const cod = Terms { species: "Cod", year: 2027, allowed_catch: 1_000, cap: 60 }

// Returns the name of a rule that `user_id` would break by this edit, or "" if there's none. The
// user "office" is an officer.
fn broken_rule(
  before: State,
  user_id: Str,
  now: Moment = Moment.epoch(),
  make_edit: fn(edit State),
) -> Text {
  role = if user_id == "office" { Role.officer } else { Role.member }
  var after = copy before, tx = saved_state.fake_tx(user_id, now, role.rank())
  make_edit(edit after)
  saved_state.run_rules(before, after, edit tx)
  if tx.broken_rule is some(rule) { "{rule.text()}" } else { "" }
}

test "only the office can set someone else's name" {
  expect broken_rule(State {}, each("ann", "office"), db => db.names.put("ann", "Ann")) == ""
  expect broken_rule(State {}, "bo", db => db.names.put("ann", "Ann"))
    == "only the office can set someone else's name"
}

const named = Representative { named_by: "office", since: Moment.epoch() }
const bara = Vessel { name: "Bára", owner_id: "alda", share: 5 }

// A draft with one vessel, whose owner is Alda. Ann acts for Alda.
fn drafted() -> State {
  var db = State {}
  db.lists.put("cod", QuotaList { terms: cod })
  db.owners.put("alda", Owner { name: "Alda" })
  db.vessels.put(("cod", 1), bara)
  db.representatives.put(("ann", "alda"), named)
  db
}

test "only the office keeps the records" {
  user = each("office", "ann")
  rule = if user == "office" { "" } else { "only the office keeps the records" }
  other_terms = Terms { ..cod, cap: 1 }
  expect broken_rule(drafted(), user, db => db.lists.put("cod", QuotaList { terms: other_terms }))
    == rule
  expect broken_rule(drafted(), user, db => db.owners.put("brim", Owner { name: "Brim" })) == rule
  expect broken_rule(drafted(), user, db => db.vessels.remove(("cod", 1))) == rule
  expect broken_rule(drafted(), user, db => db.representatives.put(("bo", "alda"), named)) == rule
}

// Returns the rule that's broken by a change which gives Bo this role, and leaves him acting for
// Alda.
fn rule_broken_by_role(role: Role, was_named_earlier: Bool) -> Text {
  var tx = saved_state.fake_tx("office", Moment.epoch(), Role.admin.rank()), after = drafted()
  bo = members.add_account(edit tx, "bo", members.no_password(), database)
  members.set_role(edit tx, bo.id, role.rank(), members.allowed_by_app(), database)
  after.representatives.put((bo.id, "alda"), named)
  before = if was_named_earlier { copy after } else { drafted() }
  saved_state.run_rules(before, after, edit tx)
  if tx.broken_rule is some(rule) { "{rule.text()}" } else { "" }
}

test "nobody gets both roles, whichever comes first" {
  expect rule_broken_by_role(:member, was_named_earlier: each(false, true)) == ""
  role = each(Role.officer, Role.admin)
  expect rule_broken_by_role(role, was_named_earlier: false)
    == "nobody in the office is named to act for an owner"
  expect rule_broken_by_role(role, was_named_earlier: true)
    == "nobody who acts for an owner is given a role in the office"
}

test "a vessel is on a list, and has an owner" {
  expect broken_rule(drafted(), "office", db => db.vessels.put(("ling", 1), bara))
    == "a vessel is on a list"
  expect broken_rule(drafted(), "office", db => db.lists.remove("cod")) == "a vessel is on a list"
  stray = Vessel { ..bara, owner_id: "nobody" }
  expect broken_rule(drafted(), "office", db => db.vessels.put(("cod", 2), stray))
    == "a vessel has an owner"
  expect broken_rule(drafted(), "office", db => db.owners.remove("alda")) == "a vessel has an owner"
}

const deadline = Moment.epoch() + 24h
const out_of_order = "a list only moves forward, and owners get the time that they were promised"

// The cap holds Alda at 600 kg, and nobody can take the rest.
fn publication(kg: Int = 600, unassigned: Int = 400, share: Share = 5) -> Publication {
  owner = fleet.Owner { id: "alda", name: "Alda" }
  vessel = fleet.Vessel { number: 1, name: "Bára", owner, share }
  holding = allocation.Holding { owner, is_capped: true, quotas: [allocation.Quota { vessel, kg }] }
  Publication {
    terms: cod,
    figures: Allocation { holdings: [holding], unassigned },
    at: Moment.epoch(),
    by: "office",
  }
}

fn set_stage(edit db: State, stage: Stage) { db.lists.put("cod", QuotaList { terms: cod, stage }) }

fn publish(edit db: State, figures: Publication) {
  db.provisionals.put("cod", figures)
  set_stage(edit db, :provisional(deadline))
}

fn published() -> State {
  var db = drafted()
  publish(edit db, publication())
  db
}

test "a list doesn't go back to a draft, and its deadline is only put off" {
  expect broken_rule(published(), "office", db => set_stage(edit db, :provisional(deadline + 1s)))
    == ""
  earlier = each(Stage.draft, Stage.provisional(deadline - 1s))
  expect broken_rule(published(), "office", db => set_stage(edit db, earlier)) == out_of_order
}

test "what has been published never changes" {
  rule = "what has been published never changes"
  other_terms = QuotaList { terms: Terms { ..cod, cap: 70 }, stage: :provisional(deadline) }
  expect broken_rule(published(), "office", db => db.lists.put("cod", other_terms)) == rule
  expect broken_rule(published(), "office", db => db.vessels.put(("cod", 2), bara)) == rule
  expect broken_rule(published(), "office", db => db.provisionals.put("cod", publication(500, 500)))
    == rule
}

// Each of these holdings is an owner's id, and the owner's id and kilograms of each vessel in it.
fn divided(holdings: [(Str, [(Str, Int)])]) -> Publication {
  var figures = Allocation { holdings: [], unassigned: cod.allowed_catch }
  for (id, vessels) in holdings {
    var holding = allocation.Holding {
      owner: fleet.Owner { id, name: "A" },
      is_capped: false,
      quotas: [],
    }

    for (owner_id, kg) in vessels {
      owner = fleet.Owner { id: owner_id, name: "A" }
      holding.quotas.push(allocation.Quota {
        vessel: fleet.Vessel { number: 1, name: "Bára", owner, share: 5 },
        kg,
      })

      figures.unassigned -= kg
    }

    figures.holdings.push(holding)
  }

  Publication { ..publication(), figures }
}

test "published figures add up, with no owner over the cap" {
  expect broken_rule(drafted(), "office", db => publish(edit db, publication())) == ""
  unsound = each(
    publication(600, 399),
    publication(601, 399),
    divided([("alda", [("alda", 600)]), ("brim", [("brim", 600)])]),
    divided([("alda", [("alda", 500)]), ("alda", [("alda", 500)])]),
    divided([("alda", [("alda", 500)]), ("brim", [("alda", 500)])]),
    divided([("alda", [("alda", 700), ("alda", -100)])]),
  )
  expect broken_rule(published(), "office", db => db.finals.put("cod", unsound))
    == "published figures add up, with no owner over the cap"

  // A change meets the rule on the records first, but a start has only this one.
  var saved = drafted()
  expect broken_rule(saved, "office", db => publish(edit db, unsound)) == not_as_recorded
  start = copy saved
  publish(edit saved, unsound)
  expect not consistency.has_sound_figures(start, saved)
}

const not_as_recorded = "provisional figures divide the catch among the recorded vessels"

const alda = fleet.Owner { id: "alda", name: "Alda" }
const brim = fleet.Owner { id: "brim", name: "Brim" }
const first = fleet.Vessel { number: 1, name: "Bára", owner: alda, share: 5 }
const second = fleet.Vessel { number: 2, name: "Dögg", owner: brim, share: 5 }

// Brim has a vessel too, so each owner gets 500 kg. Another list has a vessel of its own.
fn drafted_for_two() -> State {
  var db = drafted()
  db.owners.put("brim", Owner { name: "Brim" })
  db.vessels.put(("cod", 2), Vessel { name: "Dögg", owner_id: "brim", share: 5 })
  db.lists.put("cod2", QuotaList { terms: Terms { ..cod, year: 2028 } })
  db.vessels.put(("cod2", 3), bara)
  db
}

// Figures that are sound, and right for these vessels.
fn among(vessels: [fleet.Vessel]) -> Publication {
  Publication { ..publication(), figures: allocation.allocate(cod, vessels) }
}

test "provisional figures divide the catch among the recorded vessels" {
  expect broken_rule(drafted_for_two(), "office", db => publish(edit db, among([first, second])))
    == ""

  var tilted = among([first, second])
  tilted.figures.holdings[0].quotas[0].kg += 1
  tilted.figures.holdings[1].quotas[0].kg -= 1
  wrong = each(
    tilted,
    among([first]),
    among([first, first, second]),
    among([first, second, fleet.Vessel { ..first, number: 3 }]),
    among([first, fleet.Vessel { ..second, number: 4 }]),
    among([first, fleet.Vessel { ..second, name: "Dagur" }]),
    among([first, fleet.Vessel { ..second, owner: alda }]),
    among([first, fleet.Vessel { ..second, owner: fleet.Owner { ..brim, name: "Alda" } }]),
    among([first, fleet.Vessel { ..second, share: 5.0000001 }]),
  )
  expect broken_rule(drafted_for_two(), "office", db => publish(edit db, wrong)) == not_as_recorded
}

test "no provisional list is published with two owners who look alike" {
  var db = drafted_for_two()
  db.owners.put("brim", Owner { name: "Al-da" })
  twin = fleet.Vessel { ..second, owner: fleet.Owner { ..brim, name: "Al-da" } }
  expect broken_rule(db, "office", it => publish(edit it, among([first, twin])))
    == "no provisional list is published with two owners who look alike"
}

test "a start finds a provisional list whose vessels aren't the recorded ones" {
  vessels: List<fleet.Vessel> = each(
    [first, second],
    [first],
    [first, first],
    [first, fleet.Vessel { ..second, owner: alda }],
    [first, fleet.Vessel { ..second, share: 6 }],
  )
  var saved = drafted_for_two()
  start = copy saved
  publish(edit saved, among(vessels))
  expect consistency.provisionals_have_recorded_vessels(start, saved)
    == (vessels == [first, second])
}

test "the vessels that count are those that are saved with the figures" {
  expect broken_rule(drafted_for_two(), "office", db => {
    publish(edit db, among([first, second]))
    db.vessels.remove(("cod", 2))
  }) == not_as_recorded
}

test "a list has just the figures that its stage calls for, under its own terms" {
  rule = "a list has just the figures that its stage calls for, under its own terms"

  // The figures are right for these terms too.
  other_terms = Publication { ..publication(), terms: Terms { ..cod, year: 2028 } }
  expect broken_rule(drafted(), "office", db => publish(edit db, other_terms)) == rule
  expect broken_rule(drafted(), "office", db => set_stage(edit db, :provisional(deadline))) == rule
  expect broken_rule(drafted(), "office", db => db.provisionals.put("cod", publication())) == rule
  expect broken_rule(drafted(), "office", db => db.finals.put("ling", publication())) == rule
  expect broken_rule(published(), "office", db => db.finals.put("cod", publication())) == rule
  expect rule_broken_by_final(published(), other_terms) == rule
}

const about_bara: VesselKey = ("cod", 1)
const objection = Objection { share: 6, authors: ["ann"], lodged_at: Moment.epoch() }

fn put_grounds(edit db: State, owner_id: Str, text: Statement) {
  db.grounds.put(about_bara, Private(owner_id, text))
}

fn objected() -> State {
  var db = published()
  db.objections.put(about_bara, objection)
  put_grounds(edit db, "alda", "It's wrong.")
  db
}

fn withdraw(edit db: State) {
  db.objections.remove(about_bara)
  db.grounds.remove(about_bara)
}

test "only a vessel's owner objects about it, and only in time" {
  rule = "only a vessel's owner objects about it, and only in time"
  expect broken_rule(
    published(),
    "ann",
    deadline - 1ms,
    db => db.objections.put(about_bara, objection),
  ) == ""
  expect broken_rule(published(), "ann", deadline, db => db.objections.put(about_bara, objection))
    == rule
  expect broken_rule(drafted(), "ann", db => db.objections.put(about_bara, objection)) == rule
  expect broken_rule(objected(), "ann", deadline, db => put_grounds(edit db, "alda", "Reworded."))
    == rule
  expect broken_rule(objected(), "ann", deadline, withdraw) == ""

  other = each("bo", "office")
  expect broken_rule(published(), other, db => db.objections.put(about_bara, objection)) == rule
  expect broken_rule(objected(), other, db => db.objections.remove(about_bara)) == rule
  expect broken_rule(objected(), other, db => put_grounds(edit db, "alda", "Reworded.")) == rule
}

test "an objection's text is kept for the vessel's owner" {
  expect broken_rule(objected(), "ann", db => put_grounds(edit db, "brim", "It's wrong."))
    == "an objection's text is kept for the vessel's owner"
}

test "whoever writes an objection is recorded as an author of it" {
  var db = objected()
  db.representatives.put(("bea", "alda"), named)
  rule = "whoever writes an objection is recorded as an author of it"
  amended = Objection { ..objection, share: 7, authors: ["ann", "bea"] }
  expect broken_rule(db, "bea", it => it.objections.put(about_bara, amended)) == ""
  expect broken_rule(db, "bea", it => put_grounds(edit it, "alda", "Reworded.")) == rule
  authors: List<Text> = each(["ann"], ["bea"])
  expect broken_rule(db, "bea", it => it.objections.put(about_bara, Objection {
    ..amended,
    authors,
  })) == rule
}

fn uphold(edit db: State) {
  decision = Decision { verdict: :upheld, by: "office", at: Moment.epoch() }
  _ = db.objections.update(about_bara, it => { it.decision = decision })
}

test "only an officer with no part in an objection decides it" {
  rule = "only an officer with no part in an objection decides it"
  expect broken_rule(objected(), "office", uphold) == ""
  expect broken_rule(objected(), each("ann", "bo"), uphold) == rule
  reply: Statement = "Yes."
  expect broken_rule(objected(), "ann", db => db.replies.put(about_bara, Private("alda", reply)))
    == rule

  var with_author = objected(), with_representative = objected()
  with_author.objections.put(about_bara, Objection { ..objection, authors: ["ann", "office"] })
  with_representative.representatives.put(("office", "alda"), named)
  expect broken_rule(with_author, "office", uphold) == rule
  expect broken_rule(with_representative, "office", uphold) == rule
}

test "a decision records who made it, and when" {
  decision = each(
    Decision { verdict: :upheld, by: "colleague", at: Moment.epoch() },
    Decision { verdict: :upheld, by: "office", at: deadline },
  )
  signed = Objection { ..objection, decision }
  expect broken_rule(objected(), "office", db => db.objections.put(about_bara, signed))
    == "a decision records who made it, and when"
}

test "a text is deleted with its objection or its decision" {
  rule = "a text is deleted with its objection or its decision"
  expect broken_rule(objected(), "ann", db => db.objections.remove(about_bara)) == rule

  var decided = objected()
  uphold(edit decided)
  reply: Statement = "Yes."
  decided.replies.put(about_bara, Private("alda", reply))
  expect broken_rule(decided, "office", db => db.objections.put(about_bara, objection)) == rule
  expect broken_rule(decided, "office", db => {
    db.objections.put(about_bara, objection)
    db.replies.remove(about_bara)
  }) == ""
}

test "nobody takes themselves off an owner" {
  var db = objected()
  db.owners.put("brim", Owner { name: "Brim" })
  for owner_id in ["alda", "brim"] { db.representatives.put(("office", owner_id), named) }
  expect broken_rule(db, "office", it => it.representatives.remove(("office", "alda")))
    == "nobody takes themselves off an owner"
  expect broken_rule(db, "office", it => it.representatives.remove(("ann", "alda"))) == ""
  expect broken_rule(db, "office", it => {
    it.representatives.remove(("office", "brim"))
    it.owners.remove("brim")
  }) == ""
}

fn mark_reopened(edit db: State) {
  _ = db.objections.update(about_bara, it => { it.reopened_at = Moment.epoch() })
}

test "only such an officer marks an objection as reopened, and its owner can still withdraw it" {
  expect broken_rule(objected(), "office", mark_reopened) == ""
  expect broken_rule(objected(), each("ann", "bo"), mark_reopened)
    == "only an officer with no part in an objection decides it"

  var reopened = objected()
  mark_reopened(edit reopened)
  expect broken_rule(reopened, "ann", withdraw) == ""
}

test "an objection that has been decided can't be reworded or withdrawn" {
  var decided = objected()
  uphold(edit decided)
  expect broken_rule(decided, "ann", db => put_grounds(edit db, "alda", "Reworded.")) != ""
  expect broken_rule(decided, "ann", withdraw) != ""
}

const not_as_decided =
  "a final list has every objection decided, and divides the catch anew by the upheld ones"

fn finish(edit db: State, share: Share) {
  db.finals.put("cod", publication(share: share))
  set_stage(edit db, :final)
}

test "a final list waits for the deadline and for every decision, and follows them" {
  expect broken_rule(published(), "office", deadline, db => finish(edit db, 5)) == ""
  expect broken_rule(published(), "office", deadline - 1ms, db => finish(edit db, 5))
    == out_of_order

  rule = not_as_decided
  var decided = objected()
  uphold(edit decided)
  expect broken_rule(decided, "office", deadline, db => finish(edit db, 6)) == ""
  expect broken_rule(decided, "office", deadline, db => finish(edit db, 5)) == rule
  expect broken_rule(published(), "office", deadline, db => finish(edit db, 6)) == rule
  expect broken_rule(objected(), "office", deadline, db => finish(edit db, 5)) == rule
}

// Alda asks for a share of 6, which would give it 545 kg, and Brim asks for 9.
fn decided_for_two(verdicts: [Verdict]) -> State {
  var db = drafted_for_two()
  publish(edit db, among([first, second]))
  for i, verdict in verdicts {
    decision = Decision { verdict, by: "office", at: Moment.epoch() }
    db.objections.put(("cod", i + 1), Objection {
      ..objection,
      share: if i == 0 { 6 } else { 9 },
      decision,
    })
  }

  db
}

fn rule_broken_by_final(before: State, figures: Publication) -> Text {
  broken_rule(before, "office", deadline, db => {
    db.finals.put("cod", figures)
    set_stage(edit db, :final)
  })
}

test "a final list's kilograms and owners follow the decisions too" {
  (db, corrected) = (decided_for_two([:upheld, :rejected]), fleet.Vessel { ..first, share: 6 })
  expect among([corrected, second]).figures.quotas().map(quota => quota.kg) == [545, 455]
  expect rule_broken_by_final(db, among([corrected, second])) == ""

  var with_old_kilograms = among([first, second])
  with_old_kilograms.figures.holdings[0].quotas[0].vessel = corrected
  wrong = each(
    with_old_kilograms,
    among([corrected, fleet.Vessel { ..second, owner: alda }]),
    among([fleet.Vessel { ..corrected, owner: brim }, fleet.Vessel { ..second, owner: alda }]),
    among([corrected, fleet.Vessel { ..second, share: 9 }]),
    among([corrected, corrected]),
    among([corrected]),
  )
  expect rule_broken_by_final(db, wrong) == not_as_decided
}

test "a final list isn't held to another list's objections, or to an owner's new name" {
  var db = decided_for_two([])
  db.objections.put(("cod2", 1), objection)
  db.owners.put("alda", Owner { name: "Alda hf." })
  expect rule_broken_by_final(db, among([first, second])) == ""
}

test "nothing about a final list changes" {
  var final = objected()
  uphold(edit final)
  finish(edit final, 6)
  expect broken_rule(final, "office", db => set_stage(edit db, :provisional(deadline)))
    == out_of_order
  expect broken_rule(final, "office", db => set_stage(edit db, :withdrawn("Oops."))) == out_of_order
  expect broken_rule(final, "office", db => db.finals.remove("cod"))
    == "what has been published never changes"
  expect broken_rule(final, "office", mark_reopened)
    == "only an officer with no part in an objection decides it"
  expect broken_rule(final, "office", db => db.objections.put(about_bara, objection))
    == "only an officer with no part in an objection decides it"
}

// ## Transfers

// Alda's vessel buys from Brim's. Ann acts for Alda, and Bo for Brim.
const sale: TransferKey = ("cod", 1, 2)
const transfer = Transfer { amount: 2, authors: ["ann"], lodged_at: Moment.epoch() }

fn published_for_two() -> State {
  var db = decided_for_two([])
  db.representatives.put(("bo", "brim"), named)
  db
}

fn text_for(owner_id: Str, text: Statement = "So it was.") -> Private<Statement> {
  Private(owner_id, text)
}

fn lodge_transfer(edit db: State) {
  db.transfers.put(sale, transfer)
  db.transfer_grounds.put(sale, text_for("alda"))
}

fn with_transfer() -> State {
  var db = published_for_two()
  lodge_transfer(edit db)
  db
}

fn reword_transfer(edit db: State) { db.transfer_grounds.put(sale, text_for("alda", "Reworded.")) }

fn withdraw_transfer(edit db: State) {
  db.transfers.remove(sale)
  db.transfer_grounds.remove(sale)
  db.answers.remove(sale)
}

const agreement = Answer { stance: :agreed, authors: ["bo"], by: "bo", at: Moment.epoch() }

fn set_answer(edit db: State, answer: Answer?) {
  _ = db.transfers.update(sale, it => { it.answer = answer })
}

fn agree(edit db: State) {
  set_answer(edit db, agreement)
  db.answers.put(sale, text_for("brim"))
}

fn with_answer() -> State {
  var db = with_transfer()
  agree(edit db)
  db
}

test "only the buyer's owner asks for a transfer, and only in time" {
  rule = "only the buyer's owner asks for a transfer, and only in time"
  expect broken_rule(published_for_two(), "ann", lodge_transfer) == ""
  expect broken_rule(drafted_for_two(), "ann", lodge_transfer) == rule
  expect broken_rule(published_for_two(), "ann", deadline, lodge_transfer) == rule
  expect broken_rule(with_transfer(), "ann", deadline - 1ms, reword_transfer) == ""
  expect broken_rule(with_transfer(), "ann", deadline, reword_transfer) == rule
  expect broken_rule(with_transfer(), "ann", deadline, withdraw_transfer) == ""

  other = each("bo", "office")
  expect broken_rule(published_for_two(), other, lodge_transfer) == rule
  expect broken_rule(with_transfer(), other, reword_transfer) == rule
  expect broken_rule(with_transfer(), other, withdraw_transfer) == rule
}

test "a transfer fits the recorded shares, and keeps its amount and its date" {
  rule = "a transfer fits the recorded shares, and keeps its amount and its date"
  (whole, too_much) =
    (Transfer { ..transfer, amount: 5 }, Transfer { ..transfer, amount: 5.0000001 })
  expect broken_rule(published_for_two(), "ann", db => db.transfers.put(sale, whole)) == ""
  expect broken_rule(published_for_two(), "ann", db => db.transfers.put(sale, too_much)) == rule
  expect broken_rule(
    published_for_two(),
    "ann",
    db => db.transfers.put(("cod", 1, each(1, 3)), whole),
  ) == rule
  expect broken_rule(published_for_two(), "ann", Moment.epoch() + 1ms, lodge_transfer) == rule

  var nearly_full = published_for_two()
  nearly_full.vessels.put(("cod", 1), Vessel { ..bara, share: 999_998.0000001 })
  expect broken_rule(nearly_full, "ann", lodge_transfer) == rule

  changed = each(whole, Transfer { ..transfer, lodged_at: Moment.epoch() - 1ms })
  expect broken_rule(with_transfer(), "ann", db => db.transfers.put(sale, changed)) == rule
}

const not_the_seller = "only the seller's owner answers a transfer, and only while it's waiting"

test "only the seller's owner answers a transfer, and only while it's waiting" {
  rule = not_the_seller
  expect broken_rule(with_transfer(), "bo", deadline + 1h, agree) == ""
  expect broken_rule(with_answer(), "ann", withdraw_transfer) == ""

  other = each("ann", "office")
  expect broken_rule(with_transfer(), other, db => set_answer(edit db, agreement)) == rule
  expect broken_rule(with_answer(), other, db => set_answer(edit db, none)) == rule
  expect broken_rule(with_answer(), other, db => db.answers.put(sale, text_for("brim", "No.")))
    == rule
  expect broken_rule(with_answer(), other, db => db.answers.remove(sale)) == rule
  expect broken_rule(published_for_two(), "ann", db => {
    lodge_transfer(edit db)
    set_answer(edit db, agreement)
  }) == rule

  var lapsed = with_transfer()
  set_stage(edit lapsed, :withdrawn("Oops."))
  expect broken_rule(lapsed, "bo", agree) == rule
}

test "whoever writes for either side of a transfer is recorded as an author" {
  rule = "whoever writes for either side of a transfer is recorded as an author"
  var db = with_transfer()
  db.representatives.put(("bea", "alda"), named)
  expect broken_rule(db, "bea", reword_transfer) == rule

  var answered = with_answer()
  answered.representatives.put(("bob", "brim"), named)
  expect broken_rule(answered, "bob", it => it.answers.put(sale, text_for("brim", "No."))) == rule
  replaced: Answer? = each(none, some(Answer { ..agreement, authors: ["bob"] }))
  expect broken_rule(answered, "bob", it => set_answer(edit it, replaced)) == rule
  expect broken_rule(db, "bea", it => it.transfers.put(sale, Transfer {
    ..transfer,
    authors: ["bea"],
  })) == rule
}

fn decide_transfer(edit db: State, verdict: Verdict, at: Moment = Moment.epoch()) {
  _ = db.transfers.update(sale, it => { it.decision = Decision { verdict, by: "office", at } })
}

fn reject_transfer(edit db: State) { decide_transfer(edit db, :rejected) }

fn reopen_transfer(edit db: State, at: Moment?) {
  _ = db.transfers.update(sale, it => {
    it.decision = none
    it.reopened_at = at
  })
}

fn with_rejection() -> State {
  var db = with_transfer()
  reject_transfer(edit db)
  db
}

test "a transfer that has been decided can't be reworded, answered or withdrawn" {
  expect broken_rule(with_rejection(), "ann", reword_transfer) != ""
  expect broken_rule(with_rejection(), "ann", withdraw_transfer) != ""
  expect broken_rule(with_rejection(), "bo", agree) == not_the_seller
}

test "only an officer with no part on either side decides a transfer" {
  rule = "only an officer with no part on either side decides a transfer"
  expect broken_rule(with_answer(), "office", reject_transfer) == ""
  expect broken_rule(with_answer(), "sam", reject_transfer) == rule
  expect broken_rule(with_answer(), "ann", db => db.buyer_replies.put(sale, text_for("alda")))
    == rule
  expect broken_rule(with_answer(), "bo", db => db.seller_replies.put(sale, text_for("brim")))
    == rule

  var db = with_answer()
  match each(0..5) {
    0 => db.transfers.put(sale, Transfer { ..transfer, authors: ["ann", "office"] })
    1 => set_answer(edit db, Answer { ..agreement, authors: ["office", "bo"] })
    2 => db.representatives.put(("office", "alda"), named)
    3 => db.representatives.put(("office", "brim"), named)
    else => set_stage(edit db, :withdrawn("Oops."))
  }

  expect broken_rule(db, "office", reject_transfer) == rule
}

test "a transfer records who decided it and when, and when it was reopened" {
  rule = "a transfer records who decided it and when, and when it was reopened"
  expect broken_rule(with_transfer(), "office", deadline, reject_transfer) == rule
  expect broken_rule(with_rejection(), "office", deadline, db => reopen_transfer(edit db, deadline))
    == ""
  at: Moment? = each(none, some(deadline - 1ms))
  expect broken_rule(with_rejection(), "office", deadline, db => reopen_transfer(edit db, at))
    == rule
  expect broken_rule(with_transfer(), "office", deadline, db => reopen_transfer(edit db, deadline))
    == rule
}

fn rule_broken_by_upholding(before: State, now: Moment) -> Text {
  broken_rule(before, "office", now, db => decide_transfer(edit db, :upheld, at: now))
}

test "no transfer is upheld before its seller has answered, or had seven days to" {
  rule = "no transfer is upheld before its seller has answered, or had seven days to"
  week_later = Moment.epoch() + 7 * 24h
  expect rule_broken_by_upholding(with_answer(), Moment.epoch()) == ""
  expect rule_broken_by_upholding(with_transfer(), week_later - 1ms) == rule
  expect rule_broken_by_upholding(with_transfer(), week_later) == ""
  expect rule_broken_by_upholding(with_rejection(), week_later) == rule

  var reopened = with_transfer()
  reopen_transfer(edit reopened, week_later)
  expect rule_broken_by_upholding(reopened, week_later + 7 * 24h - 1ms) == rule
  expect rule_broken_by_upholding(reopened, week_later + 7 * 24h) == ""
}

test "a transfer's texts are deleted with it or its decision" {
  rule = "a transfer's texts are deleted with it or its decision"
  expect broken_rule(with_transfer(), "ann", db => db.transfers.remove(sale)) == rule
  expect broken_rule(with_answer(), "ann", db => {
    db.transfers.remove(sale)
    db.transfer_grounds.remove(sale)
  }) == rule

  var decided = with_rejection()
  if each(true, false) {
    decided.buyer_replies.put(sale, text_for("alda"))
  } else {
    decided.seller_replies.put(sale, text_for("brim"))
  }

  expect broken_rule(decided, "office", db => reopen_transfer(edit db, Moment.epoch())) == rule
}

test "each of a transfer's texts is kept for its own side" {
  rule = "each of a transfer's texts is kept for its own side"
  expect broken_rule(with_transfer(), "ann", db => db.transfer_grounds.put(sale, text_for("brim")))
    == rule
  expect broken_rule(with_answer(), "bo", db => db.answers.put(sale, text_for("alda"))) == rule
  expect broken_rule(with_answer(), "office", db => db.buyer_replies.put(sale, text_for("brim")))
    == rule
  expect broken_rule(with_answer(), "office", db => db.seller_replies.put(sale, text_for("alda")))
    == rule
}

// The final list that the upheld transfer calls for, if it's given no others.
fn after_transfer(
  shares: (Share, Share) = (7, 3),
  transfers: List<fleet.Transfer> = [fleet.Transfer { buyer: 1, seller: 2, amount: 2 }],
) -> Publication {
  vessels = [fleet.Vessel { ..first, share: shares.0 }, fleet.Vessel { ..second, share: shares.1 }]
  Publication { ..among(vessels), transfers }
}

test "a final list waits for every transfer, and has just those that were upheld" {
  var upheld = with_answer()
  decide_transfer(edit upheld, :upheld)
  expect rule_broken_by_final(upheld, after_transfer()) == ""
  expect rule_broken_by_final(with_rejection(), among([first, second])) == ""
  expect rule_broken_by_final(with_answer(), among([first, second])) == not_as_decided
  expect rule_broken_by_final(with_rejection(), after_transfer(shares: (5, 5))) == not_as_decided
  wrong = each(
    after_transfer(transfers: []),
    after_transfer(shares: (5, 5)),
    after_transfer(shares: (3, 7)),
    after_transfer(shares: (7, 5)),
  )
  expect rule_broken_by_final(upheld, wrong) == not_as_decided
}

test "a final list doesn't stop a share at 0, or leave out a vessel that would go below it" {
  var db = with_answer()
  decide_transfer(edit db, :upheld)
  decision = Decision { verdict: :upheld, by: "office", at: Moment.epoch() }
  db.objections.put(("cod", 2), Objection { ..objection, share: 1, decision })
  without_it = Publication {
    ..after_transfer(),
    figures: among([fleet.Vessel { ..first, share: 7 }]).figures,
  }

  wrong = each(after_transfer(shares: (7, 0)), after_transfer(shares: (6, 0)), without_it)
  expect rule_broken_by_final(db, wrong) == not_as_decided
}

test "transfers never make or destroy share" {
  var db = published_for_two()
  decision = Decision { verdict: :upheld, by: "office", at: Moment.epoch() }
  db.transfers.put(("cod", 1, 9), Transfer { ..transfer, decision })
  from_nowhere = fleet.Transfer { buyer: 1, seller: 9, amount: 2 }
  expect rule_broken_by_final(db, after_transfer(shares: (7, 5), transfers: [from_nowhere]))
    == "transfers never make or destroy share"
}
