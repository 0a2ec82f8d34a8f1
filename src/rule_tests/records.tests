// The rules on who keeps the records, on roles, and on a list's stages.
import server/members
import server/saved_state
import ../../share/stage { Stage }
import ../../share/terms { Terms }
import ../roles { Role }
import ../state { Owner, QuotaList, State, Vessel, database }
import ./fixtures {
  broken_rule, cod, deadline, drafted, named, objected, out_of_order, publication, published,
  recorded_asdis, set_stage,
}

// Returns the rule that's broken by a change which gives Bo this role, and leaves him acting for
// Alda.
fn rule_broken_by_role(role: Role, was_named_earlier: Bool) -> Text {
  var tx = saved_state.fake_tx("office", Moment.epoch(), Role.admin.rank()), after = drafted()
  bo = members.add_account(edit tx, "bo", members.no_password(), database)
  members.set_role(edit tx, bo.id, role.rank(), members.allowed_by_app(), database)
  after.representatives.put((bo.id, "alda"), named)
  before = if was_named_earlier { copy after } else { drafted() }
  saved_state.run_rules(before, after, edit tx)
  if tx.broken_rule is some(rule) { "{rule.text()}" } else { "" }
}

test "only the office can set someone else's name" {
  expect broken_rule(State {}, each("ann", "office"), db => db.names.put("ann", "Ann")) == ""
  expect broken_rule(State {}, "bo", db => db.names.put("ann", "Ann"))
    == "only the office can set someone else's name"
}

test "only the office keeps the records" {
  user = each("office", "ann")
  rule = if user == "office" { "" } else { "only the office keeps the records" }
  other_terms = Terms { ..cod, cap: 1 }
  expect broken_rule(drafted(), user, db => db.lists.put("cod", QuotaList { terms: other_terms }))
    == rule
  expect broken_rule(drafted(), user, db => db.owners.put("brim", Owner { name: "Brim" })) == rule
  expect broken_rule(drafted(), user, db => db.vessels.remove(("cod", 1))) == rule
  expect broken_rule(drafted(), user, db => db.representatives.put(("bo", "alda"), named)) == rule
}

test "a vessel is on a list, and has an owner" {
  expect broken_rule(drafted(), "office", db => db.vessels.put(("ling", 1), recorded_asdis))
    == "a vessel is on a list"
  expect broken_rule(drafted(), "office", db => db.lists.remove("cod")) == "a vessel is on a list"
  stray = Vessel { ..recorded_asdis, owner_id: "nobody" }
  expect broken_rule(drafted(), "office", db => db.vessels.put(("cod", 2), stray))
    == "a vessel has an owner"
  expect broken_rule(drafted(), "office", db => db.owners.remove("alda")) == "a vessel has an owner"
}

test "nobody gets both roles, whichever comes first" {
  expect rule_broken_by_role(:member, was_named_earlier: each(false, true)) == ""
  role = each(Role.officer, Role.admin)
  expect rule_broken_by_role(role, was_named_earlier: false)
    == "nobody in the office is named to act for an owner"
  expect rule_broken_by_role(role, was_named_earlier: true)
    == "nobody who acts for an owner is given a role in the office"
}

test "nobody takes themselves off an owner" {
  var db = objected()
  db.owners.put("brim", Owner { name: "Brim" })
  for owner_id in ["alda", "brim"] { db.representatives.put(("office", owner_id), named) }
  expect broken_rule(db, "office", it => it.representatives.remove(("office", "alda")))
    == "nobody takes themselves off an owner"
  expect broken_rule(db, "office", it => it.representatives.remove(("ann", "alda"))) == ""
  expect broken_rule(db, "office", it => {
    it.representatives.remove(("office", "brim"))
    it.owners.remove("brim")
  }) == ""
}

test "a list doesn't go back to a draft, and its deadline is only put off" {
  expect broken_rule(published(), "office", db => set_stage(edit db, :provisional(deadline + 1s)))
    == ""
  earlier = each(Stage.draft, Stage.provisional(deadline - 1s))
  expect broken_rule(published(), "office", db => set_stage(edit db, earlier)) == out_of_order
}

test "what has been published never changes" {
  rule = "what has been published never changes"
  other_terms = QuotaList { terms: Terms { ..cod, cap: 70 }, stage: :provisional(deadline) }
  expect broken_rule(published(), "office", db => db.lists.put("cod", other_terms)) == rule
  expect broken_rule(published(), "office", db => db.vessels.put(("cod", 2), recorded_asdis))
    == rule
  expect broken_rule(published(), "office", db => db.provisionals.put("cod", publication(500, 500)))
    == rule
}
