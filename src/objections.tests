import tasks
import server/scenarios { anonymous, kill, start }
import ./account { joined }
import ./helpers { drafted, pass_deadline, plea, published }
import ./main { play }
import ./representatives
import ./owners

test "an objection is seen by its owner's representatives and the office, and outlasts a restart"
    with scenarios {
  play(() => {
    desk = published()
    (bo, bea) = (desk.representative("bo", "Bára ehf."), desk.representative("bea", "Bára ehf."))
    (ann, stranger) = (desk.representative("ann", "Alda hf."), joined("sam"))
    desk.lodge(bo, 1002, 30)
    kill()
    start([])
    for reader in [bo, bea, desk.office] {
      expect reader.send(Server.objections.all(desk.id)).map(it => it.plea) == [plea(30)]
    }

    for other in [ann, stranger] { expect other.send(Server.objections.all(desk.id)).is_empty() }
    expect anonymous().send(Server.objections.all(desk.id)) fails e and e.kind is :signed_out
  })
}

test "a representative who is taken off can no longer read or withdraw what they lodged"
    with scenarios {
  play(() => {
    desk = published()
    bo = desk.representative("bo", "Bára ehf.")
    desk.lodge(bo, 1002, 30)
    owner = copy desk.office.send(Server.owners.all())[1]
    desk.office.send(Server.representatives.remove(owner.id, owner.representatives[0].user_id))
    expect bo.send(Server.objections.all(desk.id)).is_empty()
    expect bo.send(Server.objections.withdraw(Seen.of(desk.objection(1002)))) fails e
      and e.kind is :forbidden
  })
}

test "nobody objects about another's vessel, or touches their objection" with scenarios {
  play(() => {
    desk = published()
    desk.lodge(desk.representative("bo", "Bára ehf."), 1002, 30)
    for other in [desk.representative("ann", "Alda hf."), joined("sam"), desk.office] {
      expect desk.lodge(other, 1005, 1) fails e and e.kind is :forbidden
      expect other.send(Server.objections.amend(desk.id, 1002, Edit.of(plea(30), plea(1)))) fails e
        and e.kind is :forbidden
      expect other.send(Server.objections.withdraw(Seen.of(desk.objection(1002)))) fails e
        and e.kind is :forbidden
    }
  })
}

test "there's no objecting to a draft, or for the share that's already recorded" with scenarios {
  play(() => {
    desk = drafted()
    bo = desk.representative("bo", "Bára ehf.")
    expect desk.lodge(bo, 1002, 30) fails e and e.kind is :not_found
    desk.publish()
    expect desk.lodge(bo, 1002, 25) fails e
      and e.message == "That's the share that is already recorded."
  })
}

test "after the deadline, an objection can only be withdrawn" with scenarios {
  play(() => {
    desk = published()
    ann = desk.representative("ann", "Alda hf.")
    desk.lodge(ann, 1001, 31)
    pass_deadline()
    too_late = "The deadline for objections has passed."
    expect desk.lodge(ann, 1003, 21) fails e and e.message == too_late
    expect ann.send(Server.objections.amend(desk.id, 1001, Edit.of(plea(31), plea(32)))) fails e
      and e.message == too_late
    ann.send(Server.objections.withdraw(Seen.of(desk.objection(1001))))
    expect desk.office.send(Server.objections.all(desk.id)).is_empty()
  })
}

test "when two colleagues object about one vessel at once, one is told of the other"
    with scenarios {
  play(() => {
    desk = published()
    colleagues = [desk.representative("bo", "Bára ehf."), desk.representative("bea", "Bára ehf.")]
    pleas = [plea(30), plea(31)]
    replies = tasks.map_index(
      2,
      i => colleagues[i].post_call(Server.objections.lodge(desk.id, 1002, pleas[i])),
    )
    refused = replies.find_where(reply => reply.contains("already an objection about Björg"))
      else panic("both were saved")
    expect desk.objection(1002).plea == pleas[1 - refused]
  })
}
