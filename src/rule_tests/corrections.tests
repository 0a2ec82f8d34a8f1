// The rules on a correction, and on its decision.
import server/private_rows { Private }
import ../state { Decision, Objection, State, Statement }
import ./fixtures {
  about_asdis, broken_rule, correction, deadline, drafted, mark_reopened, named, objected,
  published, put_grounds, uphold,
}

fn withdraw(edit db: State) {
  db.objections.remove(about_asdis)
  db.grounds.remove(about_asdis)
}

test "only a vessel's owner objects about it, and only in time" {
  rule = "only a vessel's owner objects about it, and only in time"
  expect broken_rule(
    published(),
    "ann",
    deadline - 1ms,
    db => db.objections.put(about_asdis, correction),
  ) == ""
  expect broken_rule(published(), "ann", deadline, db => db.objections.put(about_asdis, correction))
    == rule
  expect broken_rule(drafted(), "ann", db => db.objections.put(about_asdis, correction)) == rule
  expect broken_rule(objected(), "ann", deadline, db => put_grounds(edit db, "alda", "Reworded."))
    == rule
  expect broken_rule(objected(), "ann", deadline, withdraw) == ""

  other = each("bo", "office")
  expect broken_rule(published(), other, db => db.objections.put(about_asdis, correction)) == rule
  expect broken_rule(objected(), other, db => db.objections.remove(about_asdis)) == rule
  expect broken_rule(objected(), other, db => put_grounds(edit db, "alda", "Reworded.")) == rule
}

test "an objection's text is kept for the vessel's owner" {
  expect broken_rule(objected(), "ann", db => put_grounds(edit db, "brim", "It's wrong."))
    == "an objection's text is kept for the vessel's owner"
}

test "whoever writes an objection is recorded as an author of it" {
  var db = objected()
  db.representatives.put(("bea", "alda"), named)
  rule = "whoever writes an objection is recorded as an author of it"
  amended = Objection { ..correction, share: 7, authors: ["ann", "bea"] }
  expect broken_rule(db, "bea", it => it.objections.put(about_asdis, amended)) == ""
  expect broken_rule(db, "bea", it => put_grounds(edit it, "alda", "Reworded.")) == rule
  authors: List<Text> = each(["ann"], ["bea"])
  expect broken_rule(db, "bea", it => it.objections.put(about_asdis, Objection {
    ..amended,
    authors,
  })) == rule
}

test "only an officer with no part in an objection decides it" {
  rule = "only an officer with no part in an objection decides it"
  expect broken_rule(objected(), "office", uphold) == ""
  expect broken_rule(objected(), each("ann", "bo"), uphold) == rule
  reply: Statement = "Yes."
  expect broken_rule(objected(), "ann", db => db.replies.put(about_asdis, Private("alda", reply)))
    == rule

  var with_author = objected(), with_representative = objected()
  with_author.objections.put(about_asdis, Objection { ..correction, authors: ["ann", "office"] })
  with_representative.representatives.put(("office", "alda"), named)
  expect broken_rule(with_author, "office", uphold) == rule
  expect broken_rule(with_representative, "office", uphold) == rule
}

test "a decision records who made it, and when" {
  decision = each(
    Decision { verdict: :upheld, by: "colleague", at: Moment.epoch() },
    Decision { verdict: :upheld, by: "office", at: deadline },
  )
  signed = Objection { ..correction, decision }
  expect broken_rule(objected(), "office", db => db.objections.put(about_asdis, signed))
    == "a decision records who made it, and when"
}

test "a text is deleted with its objection or its decision" {
  rule = "a text is deleted with its objection or its decision"
  expect broken_rule(objected(), "ann", db => db.objections.remove(about_asdis)) == rule

  var decided = objected()
  uphold(edit decided)
  reply: Statement = "Yes."
  decided.replies.put(about_asdis, Private("alda", reply))
  expect broken_rule(decided, "office", db => db.objections.put(about_asdis, correction)) == rule
  expect broken_rule(decided, "office", db => {
    db.objections.put(about_asdis, correction)
    db.replies.remove(about_asdis)
  }) == ""
}

test "only such an officer marks an objection as reopened, and its owner can still withdraw it" {
  expect broken_rule(objected(), "office", mark_reopened) == ""
  expect broken_rule(objected(), each("ann", "bo"), mark_reopened)
    == "only an officer with no part in an objection decides it"

  var reopened = objected()
  mark_reopened(edit reopened)
  expect broken_rule(reopened, "ann", withdraw) == ""
}

test "an objection that has been decided can't be reworded or withdrawn" {
  var decided = objected()
  uphold(edit decided)
  expect broken_rule(decided, "ann", db => put_grounds(edit db, "alda", "Reworded.")) != ""
  expect broken_rule(decided, "ann", withdraw) != ""
}
