// The rules on published figures.
import ../../share/allocation { Allocation }
import ../../share/fleet { Share }
import ../../share/terms { Terms }
import ../consistency
import ../state { Decision, Objection, Owner, Publication, State, Transfer, Verdict }
import ./fixtures {
  about_asdis, alda, among, asdis, brim, broken_rule, cod, correction, deadline, decide_transfer,
  dogg, drafted, drafted_for_two, mark_reopened, not_as_decided, objected, out_of_order,
  publication, publish, published, published_for_two, rule_broken_by_final, set_stage, transfer,
  uphold, with_answer, with_rejection,
}

const not_as_recorded = "provisional figures divide the catch among the recorded vessels"

// Each of these holdings is an owner's id, and the owner's id and kilograms of each vessel in it.
fn divided(holdings: [(Str, [(Str, Int)])]) -> Publication {
  var figures = Allocation { holdings: [], unassigned: cod.allowed_catch }
  for (id, vessels) in holdings {
    var holding = allocation.Holding {
      owner: fleet.Owner { id, name: "A" },
      is_capped: false,
      quotas: [],
    }

    for (owner_id, kg) in vessels {
      owner = fleet.Owner { id: owner_id, name: "A" }
      holding.quotas.push(allocation.Quota {
        vessel: fleet.Vessel { number: 1, name: "Ásdís", owner, share: 5 },
        kg,
      })

      figures.unassigned -= kg
    }

    figures.holdings.push(holding)
  }

  Publication { ..publication(), figures }
}

fn finish(edit db: State, share: Share) {
  db.finals.put("cod", publication(share: share))
  set_stage(edit db, :final)
}

// Alda asks for a share of 6, which would give it 545 kg, and Brim asks for 9.
fn decided_for_two(verdicts: [Verdict]) -> State {
  var db = published_for_two()
  for i, verdict in verdicts {
    decision = Decision { verdict, by: "office", at: Moment.epoch() }
    db.objections.put(("cod", i + 1), Objection {
      ..correction,
      share: if i == 0 { 6 } else { 9 },
      decision,
    })
  }

  db
}

// The final list that the upheld transfer calls for, if it's given no others.
fn after_transfer(
  shares: (Share, Share) = (7, 3),
  transfers: List<fleet.Transfer> = [fleet.Transfer { buyer: 1, seller: 2, amount: 2 }],
) -> Publication {
  vessels = [fleet.Vessel { ..asdis, share: shares.0 }, fleet.Vessel { ..dogg, share: shares.1 }]
  Publication { ..among(vessels), transfers }
}

// ## Any list's figures

test "published figures add up, with no owner over the cap" {
  expect broken_rule(drafted(), "office", db => publish(edit db, publication())) == ""
  unsound = each(
    publication(600, 399),
    publication(601, 399),
    divided([("alda", [("alda", 600)]), ("brim", [("brim", 600)])]),
    divided([("alda", [("alda", 500)]), ("alda", [("alda", 500)])]),
    divided([("alda", [("alda", 500)]), ("brim", [("alda", 500)])]),
    divided([("alda", [("alda", 700), ("alda", -100)])]),
  )
  expect broken_rule(published(), "office", db => db.finals.put("cod", unsound))
    == "published figures add up, with no owner over the cap"

  // A change meets the rule on the records first, but a start has only this one.
  var saved = drafted()
  expect broken_rule(saved, "office", db => publish(edit db, unsound)) == not_as_recorded
  start = copy saved
  publish(edit saved, unsound)
  expect not consistency.has_sound_figures(start, saved)
}

test "a list has just the figures that its stage calls for, under its own terms" {
  rule = "a list has just the figures that its stage calls for, under its own terms"

  // The figures are right for these terms too.
  other_terms = Publication { ..publication(), terms: Terms { ..cod, year: 2028 } }
  expect broken_rule(drafted(), "office", db => publish(edit db, other_terms)) == rule
  expect broken_rule(drafted(), "office", db => set_stage(edit db, :provisional(deadline))) == rule
  expect broken_rule(drafted(), "office", db => db.provisionals.put("cod", publication())) == rule
  expect broken_rule(drafted(), "office", db => db.finals.put("ling", publication())) == rule
  expect broken_rule(published(), "office", db => db.finals.put("cod", publication())) == rule
  expect rule_broken_by_final(published(), other_terms) == rule
}

// ## Provisional figures

test "provisional figures divide the catch among the recorded vessels" {
  expect broken_rule(drafted_for_two(), "office", db => publish(edit db, among([asdis, dogg])))
    == ""

  var tilted = among([asdis, dogg])
  tilted.figures.holdings[0].quotas[0].kg += 1
  tilted.figures.holdings[1].quotas[0].kg -= 1
  wrong = each(
    tilted,
    among([asdis]),
    among([asdis, asdis, dogg]),
    among([asdis, dogg, fleet.Vessel { ..asdis, number: 3 }]),
    among([asdis, fleet.Vessel { ..dogg, number: 4 }]),
    among([asdis, fleet.Vessel { ..dogg, name: "Dagur" }]),
    among([asdis, fleet.Vessel { ..dogg, owner: alda }]),
    among([asdis, fleet.Vessel { ..dogg, owner: fleet.Owner { ..brim, name: "Alda" } }]),
    among([asdis, fleet.Vessel { ..dogg, share: 5.0000001 }]),
  )
  expect broken_rule(drafted_for_two(), "office", db => publish(edit db, wrong)) == not_as_recorded
}

test "no provisional list is published with two owners who look alike" {
  var db = drafted_for_two()
  db.owners.put("brim", Owner { name: "Al-da" })
  twin = fleet.Vessel { ..dogg, owner: fleet.Owner { ..brim, name: "Al-da" } }
  expect broken_rule(db, "office", it => publish(edit it, among([asdis, twin])))
    == "no provisional list is published with two owners who look alike"
}

test "a start finds a provisional list whose vessels aren't the recorded ones" {
  vessels: List<fleet.Vessel> = each(
    [asdis, dogg],
    [asdis],
    [asdis, asdis],
    [asdis, fleet.Vessel { ..dogg, owner: alda }],
    [asdis, fleet.Vessel { ..dogg, share: 6 }],
  )
  var saved = drafted_for_two()
  start = copy saved
  publish(edit saved, among(vessels))
  expect consistency.provisionals_have_recorded_vessels(start, saved) == (vessels == [asdis, dogg])
}

test "the vessels that count are those that are saved with the figures" {
  expect broken_rule(drafted_for_two(), "office", db => {
    publish(edit db, among([asdis, dogg]))
    db.vessels.remove(("cod", 2))
  }) == not_as_recorded
}

// ## Final figures

test "a final list waits for the deadline and for every decision, and follows them" {
  expect broken_rule(published(), "office", deadline, db => finish(edit db, 5)) == ""
  expect broken_rule(published(), "office", deadline - 1ms, db => finish(edit db, 5))
    == out_of_order

  rule = not_as_decided
  var decided = objected()
  uphold(edit decided)
  expect broken_rule(decided, "office", deadline, db => finish(edit db, 6)) == ""
  expect broken_rule(decided, "office", deadline, db => finish(edit db, 5)) == rule
  expect broken_rule(published(), "office", deadline, db => finish(edit db, 6)) == rule
  expect broken_rule(objected(), "office", deadline, db => finish(edit db, 5)) == rule
}

test "a final list's kilograms and owners follow the decisions too" {
  (db, corrected) = (decided_for_two([:upheld, :rejected]), fleet.Vessel { ..asdis, share: 6 })
  expect among([corrected, dogg]).figures.quotas().map(quota => quota.kg) == [545, 455]
  expect rule_broken_by_final(db, among([corrected, dogg])) == ""

  var with_old_kilograms = among([asdis, dogg])
  with_old_kilograms.figures.holdings[0].quotas[0].vessel = corrected
  wrong = each(
    with_old_kilograms,
    among([corrected, fleet.Vessel { ..dogg, owner: alda }]),
    among([fleet.Vessel { ..corrected, owner: brim }, fleet.Vessel { ..dogg, owner: alda }]),
    among([corrected, fleet.Vessel { ..dogg, share: 9 }]),
    among([corrected, corrected]),
    among([corrected]),
  )
  expect rule_broken_by_final(db, wrong) == not_as_decided
}

test "a final list isn't held to another list's objections, or to an owner's new name" {
  var db = published_for_two()
  db.objections.put(("cod2", 1), correction)
  db.owners.put("alda", Owner { name: "Alda hf." })
  expect rule_broken_by_final(db, among([asdis, dogg])) == ""
}

test "nothing about a final list changes" {
  var final = objected()
  uphold(edit final)
  finish(edit final, 6)
  expect broken_rule(final, "office", db => set_stage(edit db, :provisional(deadline)))
    == out_of_order
  expect broken_rule(final, "office", db => set_stage(edit db, :withdrawn("Oops."))) == out_of_order
  expect broken_rule(final, "office", db => db.finals.remove("cod"))
    == "what has been published never changes"
  expect broken_rule(final, "office", mark_reopened)
    == "only an officer with no part in an objection decides it"
  expect broken_rule(final, "office", db => db.objections.put(about_asdis, correction))
    == "only an officer with no part in an objection decides it"
}

test "a final list waits for every transfer, and has just those that were upheld" {
  var upheld = with_answer()
  decide_transfer(edit upheld, :upheld)
  expect rule_broken_by_final(upheld, after_transfer()) == ""
  expect rule_broken_by_final(with_rejection(), among([asdis, dogg])) == ""
  expect rule_broken_by_final(with_answer(), among([asdis, dogg])) == not_as_decided
  expect rule_broken_by_final(with_rejection(), after_transfer(shares: (5, 5))) == not_as_decided
  wrong = each(
    after_transfer(transfers: []),
    after_transfer(shares: (5, 5)),
    after_transfer(shares: (3, 7)),
    after_transfer(shares: (7, 5)),
  )
  expect rule_broken_by_final(upheld, wrong) == not_as_decided
}

test "a final list doesn't stop a share at 0, or leave out a vessel that would go below it" {
  var db = with_answer()
  decide_transfer(edit db, :upheld)
  decision = Decision { verdict: :upheld, by: "office", at: Moment.epoch() }
  db.objections.put(("cod", 2), Objection { ..correction, share: 1, decision })
  without_it = Publication {
    ..after_transfer(),
    figures: among([fleet.Vessel { ..asdis, share: 7 }]).figures,
  }

  wrong = each(after_transfer(shares: (7, 0)), after_transfer(shares: (6, 0)), without_it)
  expect rule_broken_by_final(db, wrong) == not_as_decided
}

test "transfers never make or destroy share" {
  var db = published_for_two()
  decision = Decision { verdict: :upheld, by: "office", at: Moment.epoch() }
  db.transfers.put(("cod", 1, 9), Transfer { ..transfer, decision })
  from_nowhere = fleet.Transfer { buyer: 1, seller: 9, amount: 2 }
  expect rule_broken_by_final(db, after_transfer(shares: (7, 5), transfers: [from_nowhere]))
    == "transfers never make or destroy share"
}
