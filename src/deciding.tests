import calls { Edit, Seen }
import tasks
import server/scenarios
import ./helpers { plea, published }
import ./main { play }
import ./people { invited }
import ./objections { Verdict }
import ./representatives

test "an owner is shown the decision, and then can't change the objection" with scenarios {
  play(() => {
    desk = published()
    (bo, before) = (desk.representative("bo", "Bára ehf."), desk.kilograms())
    desk.lodge(bo, 1002, 30)
    desk.decide(1002, :upheld)
    seen = copy bo.send(Server.objections.all(desk.id))[0]
    expect seen.ruling?.verdict == :upheld and seen.ruling?.reply == "We checked the register."
    expect desk.kilograms() == before

    decided = "The office has decided this objection, so it can't be changed."
    expect bo.send(Server.objections.amend(desk.id, 1002, Edit.of(plea(30), plea(90)))) fails e
      and e.message == decided
    expect bo.send(Server.objections.withdraw(Seen.of(seen))) fails e and e.message == decided
    expect bo.send(Server.deciding.reopen(Seen.of(seen))) fails e and e.kind is :forbidden
  })
}

test "an objection isn't upheld if its owner has changed or withdrawn it since" with scenarios {
  play(() => {
    desk = published()
    bo = desk.representative("bo", "Bára ehf.")
    desk.lodge(bo, 1002, 26)
    upholding = Server.deciding.decide(Seen.of(desk.objection(1002)), :upheld, "Fine.")
    _ = bo.send(Server.objections.amend(desk.id, 1002, Edit.of(plea(26), plea(2_600))))
    expect desk.office.send(upholding) fails e and e.message.contains("changed since you saw it")
    bo.send(Server.objections.withdraw(Seen.of(bo.send(Server.objections.all(desk.id))[0])))
    expect desk.office.send(upholding) fails e and e.message == "That objection has been withdrawn."
  })
}

test "when two officers decide at once, only one decision stands" with scenarios {
  play(() => {
    desk = published()
    desk.lodge(desk.representative("bo", "Bára ehf."), 1002, 30)
    (officers, seen) = ([desk.office, invited("olga", :officer).0], Seen.of(desk.objection(1002)))
    replies = tasks.map_index(
      2,
      i => officers[i].post_call(Server.deciding.decide(seen, Verdict.all[i], "So be it.")),
    )
    refused = replies.find_where(reply => reply.contains("already been decided"))
      else panic("both were saved")
    expect desk.objection(1002).ruling?.verdict == Verdict.all[1 - refused]
  })
}

test "a decision can be taken back, and a late copy of it doesn't undo that" with scenarios {
  play(() => {
    desk = published()
    desk.lodge(desk.representative("bo", "Bára ehf."), 1002, 30)
    upholding = Server.deciding.decide(Seen.of(desk.objection(1002)), :upheld, "Fine.")
    desk.office.send(upholding)
    desk.office.send(Server.deciding.reopen(Seen.of(desk.objection(1002))))
    expect desk.office.send(upholding) fails e and e.message.contains("changed since you saw it")
    expect desk.objection(1002).ruling is none and desk.objection(1002).reopened_at is not none
  })
}

test "a representative who becomes an officer can't decide what they lodged" with scenarios {
  play(() => {
    (desk, (bo, bo_id)) = (published(), invited("bo"))
    bara = desk.owner_id("Bára ehf.")
    desk.office.send(Server.representatives.add(bara, "Bo", "bo@example.com"))
    desk.lodge(bo, 1002, 30)
    desk.office.send(Server.people.set_role(bo_id, :officer))
    bo.send(Server.representatives.remove(bara, bo_id))

    seen = copy bo.send(Server.objections.all(desk.id))[0]
    expect not seen.may_decide
    expect bo.send(Server.deciding.decide(Seen.of(seen), :upheld, "Mine.")) fails e
      and e.message == "You have acted for this owner, so another officer has to decide."
  })
}
