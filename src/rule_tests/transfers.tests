// The rules on a transfer, its answer and its decision.
import ../state { Answer, State, Transfer, Vessel }
import ./fixtures {
  agree, agreement, broken_rule, deadline, decide_transfer, drafted_for_two, lodge_transfer, named,
  published_for_two, recorded_asdis, reject_transfer, sale, set_answer, set_stage, text_for,
  transfer, with_answer, with_rejection, with_transfer,
}

const not_the_seller = "only the seller's owner answers a transfer, and only while it's waiting"

fn reword_transfer(edit db: State) { db.transfer_grounds.put(sale, text_for("alda", "Reworded.")) }

fn withdraw_transfer(edit db: State) {
  db.transfers.remove(sale)
  db.transfer_grounds.remove(sale)
  db.answers.remove(sale)
}

fn reopen_transfer(edit db: State, at: Moment?) {
  _ = db.transfers.update(sale, it => {
    it.decision = none
    it.reopened_at = at
  })
}

fn rule_broken_by_upholding(before: State, now: Moment) -> Text {
  broken_rule(before, "office", now, db => decide_transfer(edit db, :upheld, at: now))
}

test "only the buyer's owner asks for a transfer, and only in time" {
  rule = "only the buyer's owner asks for a transfer, and only in time"
  expect broken_rule(published_for_two(), "ann", lodge_transfer) == ""
  expect broken_rule(drafted_for_two(), "ann", lodge_transfer) == rule
  expect broken_rule(published_for_two(), "ann", deadline, lodge_transfer) == rule
  expect broken_rule(with_transfer(), "ann", deadline - 1ms, reword_transfer) == ""
  expect broken_rule(with_transfer(), "ann", deadline, reword_transfer) == rule
  expect broken_rule(with_transfer(), "ann", deadline, withdraw_transfer) == ""

  other = each("bo", "office")
  expect broken_rule(published_for_two(), other, lodge_transfer) == rule
  expect broken_rule(with_transfer(), other, reword_transfer) == rule
  expect broken_rule(with_transfer(), other, withdraw_transfer) == rule
}

test "a transfer fits the recorded shares, and keeps its amount and its date" {
  rule = "a transfer fits the recorded shares, and keeps its amount and its date"
  (whole, too_much) =
    (Transfer { ..transfer, amount: 5 }, Transfer { ..transfer, amount: 5.0000001 })
  expect broken_rule(published_for_two(), "ann", db => db.transfers.put(sale, whole)) == ""
  expect broken_rule(published_for_two(), "ann", db => db.transfers.put(sale, too_much)) == rule
  expect broken_rule(
    published_for_two(),
    "ann",
    db => db.transfers.put(("cod", 1, each(1, 3)), whole),
  ) == rule
  expect broken_rule(published_for_two(), "ann", Moment.epoch() + 1ms, lodge_transfer) == rule

  var nearly_full = published_for_two()
  nearly_full.vessels.put(("cod", 1), Vessel { ..recorded_asdis, share: 999_998.0000001 })
  expect broken_rule(nearly_full, "ann", lodge_transfer) == rule

  changed = each(whole, Transfer { ..transfer, lodged_at: Moment.epoch() - 1ms })
  expect broken_rule(with_transfer(), "ann", db => db.transfers.put(sale, changed)) == rule
}

test "only the seller's owner answers a transfer, and only while it's waiting" {
  rule = not_the_seller
  expect broken_rule(with_transfer(), "bo", deadline + 1h, agree) == ""
  expect broken_rule(with_answer(), "ann", withdraw_transfer) == ""

  other = each("ann", "office")
  expect broken_rule(with_transfer(), other, db => set_answer(edit db, agreement)) == rule
  expect broken_rule(with_answer(), other, db => set_answer(edit db, none)) == rule
  expect broken_rule(with_answer(), other, db => db.answers.put(sale, text_for("brim", "No.")))
    == rule
  expect broken_rule(with_answer(), other, db => db.answers.remove(sale)) == rule
  expect broken_rule(published_for_two(), "ann", db => {
    lodge_transfer(edit db)
    set_answer(edit db, agreement)
  }) == rule

  var lapsed = with_transfer()
  set_stage(edit lapsed, :withdrawn("Oops."))
  expect broken_rule(lapsed, "bo", agree) == rule
}

test "whoever writes for either side of a transfer is recorded as an author" {
  rule = "whoever writes for either side of a transfer is recorded as an author"
  var db = with_transfer()
  db.representatives.put(("bea", "alda"), named)
  expect broken_rule(db, "bea", reword_transfer) == rule

  var answered = with_answer()
  answered.representatives.put(("bob", "brim"), named)
  expect broken_rule(answered, "bob", it => it.answers.put(sale, text_for("brim", "No."))) == rule
  replaced: Answer? = each(none, some(Answer { ..agreement, authors: ["bob"] }))
  expect broken_rule(answered, "bob", it => set_answer(edit it, replaced)) == rule
  expect broken_rule(db, "bea", it => it.transfers.put(sale, Transfer {
    ..transfer,
    authors: ["bea"],
  })) == rule
}

test "a transfer that has been decided can't be reworded, answered or withdrawn" {
  expect broken_rule(with_rejection(), "ann", reword_transfer) != ""
  expect broken_rule(with_rejection(), "ann", withdraw_transfer) != ""
  expect broken_rule(with_rejection(), "bo", agree) == not_the_seller
}

test "only an officer with no part on either side decides a transfer" {
  rule = "only an officer with no part on either side decides a transfer"
  expect broken_rule(with_answer(), "office", reject_transfer) == ""
  expect broken_rule(with_answer(), "sam", reject_transfer) == rule
  expect broken_rule(with_answer(), "ann", db => db.buyer_replies.put(sale, text_for("alda")))
    == rule
  expect broken_rule(with_answer(), "bo", db => db.seller_replies.put(sale, text_for("brim")))
    == rule

  var db = with_answer()
  match each(0..5) {
    0 => db.transfers.put(sale, Transfer { ..transfer, authors: ["ann", "office"] })
    1 => set_answer(edit db, Answer { ..agreement, authors: ["office", "bo"] })
    2 => db.representatives.put(("office", "alda"), named)
    3 => db.representatives.put(("office", "brim"), named)
    else => set_stage(edit db, :withdrawn("Oops."))
  }

  expect broken_rule(db, "office", reject_transfer) == rule
}

test "a transfer records who decided it and when, and when it was reopened" {
  rule = "a transfer records who decided it and when, and when it was reopened"
  expect broken_rule(with_transfer(), "office", deadline, reject_transfer) == rule
  expect broken_rule(with_rejection(), "office", deadline, db => reopen_transfer(edit db, deadline))
    == ""
  at: Moment? = each(none, some(deadline - 1ms))
  expect broken_rule(with_rejection(), "office", deadline, db => reopen_transfer(edit db, at))
    == rule
  expect broken_rule(with_transfer(), "office", deadline, db => reopen_transfer(edit db, deadline))
    == rule
}

test "no transfer is upheld before its seller has answered, or had seven days to" {
  rule = "no transfer is upheld before its seller has answered, or had seven days to"
  week_later = Moment.epoch() + 7 * 24h
  expect rule_broken_by_upholding(with_answer(), Moment.epoch()) == ""
  expect rule_broken_by_upholding(with_transfer(), week_later - 1ms) == rule
  expect rule_broken_by_upholding(with_transfer(), week_later) == ""
  expect rule_broken_by_upholding(with_rejection(), week_later) == rule

  var reopened = with_transfer()
  reopen_transfer(edit reopened, week_later)
  expect rule_broken_by_upholding(reopened, week_later + 7 * 24h - 1ms) == rule
  expect rule_broken_by_upholding(reopened, week_later + 7 * 24h) == ""
}

test "a transfer's texts are deleted with it or its decision" {
  rule = "a transfer's texts are deleted with it or its decision"
  expect broken_rule(with_transfer(), "ann", db => db.transfers.remove(sale)) == rule
  expect broken_rule(with_answer(), "ann", db => {
    db.transfers.remove(sale)
    db.transfer_grounds.remove(sale)
  }) == rule

  var decided = with_rejection()
  if each(true, false) {
    decided.buyer_replies.put(sale, text_for("alda"))
  } else {
    decided.seller_replies.put(sale, text_for("brim"))
  }

  expect broken_rule(decided, "office", db => reopen_transfer(edit db, Moment.epoch())) == rule
}

test "each of a transfer's texts is kept for its own side" {
  rule = "each of a transfer's texts is kept for its own side"
  expect broken_rule(with_transfer(), "ann", db => db.transfer_grounds.put(sale, text_for("brim")))
    == rule
  expect broken_rule(with_answer(), "bo", db => db.answers.put(sale, text_for("alda"))) == rule
  expect broken_rule(with_answer(), "office", db => db.buyer_replies.put(sale, text_for("brim")))
    == rule
  expect broken_rule(with_answer(), "office", db => db.seller_replies.put(sale, text_for("alda")))
    == rule
}
