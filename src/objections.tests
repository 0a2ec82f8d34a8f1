// What an owner does with a correction. transfers.tests has the other kind of objection.
import tasks
import test_tabs { BrowserTab, css }
import server/scenarios { anonymous, kill, start }
import ../share/terms { Cap }
import ./account { joined }
import ./helpers { drafted, pass_deadline, plea, published, rows }
import ./main { play }
import ./representatives
import ./owners

test "an objection is seen by its owner's representatives and the office, and outlasts a restart"
    with scenarios {
  play(() => {
    desk = published()
    (bo, bea) = (desk.representative("bo", "Bára ehf."), desk.representative("bea", "Bára ehf."))
    (ann, stranger) = (desk.representative("ann", "Alda hf."), joined("sam"))
    desk.lodge(bo, 1002, 30)
    kill()
    start([])
    for reader in [bo, bea, desk.office] {
      expect reader.send(Server.objections.all(desk.id)).map(it => it.plea) == [plea(30)]
    }

    for other in [ann, stranger] { expect other.send(Server.objections.all(desk.id)).is_empty() }
    expect anonymous().send(Server.objections.all(desk.id)) fails e and e.kind is :signed_out
  })
}

test "a representative who is taken off can no longer read or withdraw what they lodged"
    with scenarios {
  play(() => {
    desk = published()
    bo = desk.representative("bo", "Bára ehf.")
    desk.lodge(bo, 1002, 30)
    owner = copy desk.office.send(Server.owners.all())[1]
    desk.office.send(Server.representatives.remove(owner.id, owner.representatives[0].user_id))
    expect bo.send(Server.objections.all(desk.id)).is_empty()
    expect bo.send(Server.objections.withdraw(Seen.of(desk.correction(1002)))) fails e
      and e.kind is :forbidden
  })
}

test "nobody objects about another's vessel, or touches their objection" with scenarios {
  play(() => {
    desk = published()
    desk.lodge(desk.representative("bo", "Bára ehf."), 1002, 30)
    for other in [desk.representative("ann", "Alda hf."), joined("sam"), desk.office] {
      expect desk.lodge(other, 1005, 1) fails e and e.kind is :forbidden
      expect other.send(Server.objections.amend(desk.id, 1002, Edit.of(plea(30), plea(1)))) fails e
        and e.kind is :forbidden
      expect other.send(Server.objections.withdraw(Seen.of(desk.correction(1002)))) fails e
        and e.kind is :forbidden
    }
  })
}

test "there's no objecting to a draft, or for the share that's already recorded" with scenarios {
  play(() => {
    desk = drafted()
    bo = desk.representative("bo", "Bára ehf.")
    expect desk.lodge(bo, 1002, 30) fails e and e.kind is :not_found
    desk.publish()
    expect desk.lodge(bo, 1002, 25) fails e
      and e.message == "That's the share that is already recorded."
  })
}

test "after the deadline, an objection can only be withdrawn" with scenarios {
  play(() => {
    desk = published()
    ann = desk.representative("ann", "Alda hf.")
    desk.lodge(ann, 1001, 31)
    pass_deadline()
    too_late = "The deadline for objections has passed."
    expect desk.lodge(ann, 1003, 21) fails e and e.message == too_late
    expect ann.send(Server.objections.amend(desk.id, 1001, Edit.of(plea(31), plea(32)))) fails e
      and e.message == too_late
    ann.send(Server.objections.withdraw(Seen.of(ann.send(Server.objections.all(desk.id))[0])))
    expect desk.office.send(Server.objections.all(desk.id)).is_empty()
  })
}

test "when two colleagues object about one vessel at once, one is told of the other"
    with scenarios {
  play(() => {
    desk = published()
    colleagues = [desk.representative("bo", "Bára ehf."), desk.representative("bea", "Bára ehf.")]
    pleas = [plea(30), plea(31)]
    replies = tasks.map_index(
      2,
      i => colleagues[i].post_call(Server.objections.lodge(desk.id, 1002, pleas[i])),
    )
    refused = replies.find_where(reply => reply.contains("already an objection about Björg"))
      else panic("both were saved")
    expect desk.correction(1002).plea == pleas[1 - refused]
  })
}

// ## Through the page

test "an owner sees their own quota first, and a stranger has none" with scenarios, test_tabs {
  play(() => {
    desk = published()
    tab = desk.representative("dan", "Drangur ehf.").open_tab("/")
    expect tab.is_visible("You act for Drangur ehf.") and tab.texts(css(".own dd")) == ["19,500 kg"]
    tab.click("Cod 2027/28")
    expect tab.texts(css(".headline hgroup > *"))
      == ["Drangur ehf.", "19,500 kg", "You are 15,500 kg under the cap."]
    expect tab.texts(css(".headline dd")) == ["15,000 kg", "+4,500 kg"]
    expect rows(tab, "Your vessels")
      == ["Dögg | 1004 | 12.5 | 16,250 | Object", "Dagur | 1006 | 2.5 | 3,250 | Object"]

    pass_deadline()
    tab.reload()
    expect tab.is_visible("Dögg") and not tab.is_visible("Object about Dögg")
    expect not joined("sam").open_tab("/lists/{desk.id}?tab=own").is_visible("Your quota")
  })
}

// Bára's shares alone give it 25,000 kg.
fn capped_at(cap: Cap) -> BrowserTab {
  desk = drafted()
  desk.set_cap(cap)
  desk.publish()
  bo = desk.representative("bo", "Bára ehf.")
  desk.lodge(bo, 1002, 26)
  desk.decide(1002, :upheld)
  bo.open_tab("/lists/{desk.id}")
}

test "an owner whom the others' excess lifts to the cap isn't told that their shares did"
    with scenarios, test_tabs {
  play(() => {
    tab = capped_at(30)
    expect tab.texts(css(".headline dd")) == ["25,000 kg", "+5,000 kg"]
    expect tab.texts(css(".headline hgroup > *"))[2] == "The cap holds your total here."
  })
}

test "an excess that nobody can take isn't said to be passed on" with scenarios, test_tabs {
  play(() => {
    expect capped_at(20).texts(css(".headline dl div > *"))[2..] == ["Over the cap", "−5,000 kg"]
  })
}

test "an upheld objection doesn't promise a change that the cap rules out"
    with scenarios, test_tabs {
  play(() => {
    expect capped_at(20).texts(css(".objection > p.muted")).last()
      == "The corrected share will count on the final list."
  })
}

test "an owner tries a share, lodges it once though the reply is lost, amends it and withdraws it"
    with scenarios, test_tabs {
  play(() => {
    desk = published()
    tab = desk.representative("dan", "Drangur ehf.").open_tab("/lists/{desk.id}")
    tab.click("Object about Dagur")

    // The three under the cap would have 65 points, so each point would get 1,000 kg.
    tab.type("The share that it should have", "17.5")
    expect tab.texts(css(".estimate dd"))
      == ["3,250 → 17,500 kg (+14,250)", "19,500 → 30,000 kg (+10,500)"]
    tab.type("Your grounds", "We bought 15 points in May.")
    tab.set_network(:lost_reply(1))
    tab.click("Lodge objection")
    expect test_tabs.becomes_true(20s, () => tab.count(css("dialog")) == 0)
    expect tab.texts(css(".objection h3")) == ["Dagur: a share of 17.5, in place of 2.5"]

    tab.click("Amend the objection about Dagur")
    tab.type("The share that it should have", "90")
    expect tab.is_visible("The cap would hold your total at 35,000 kg.")
    tab.click("Save")
    expect desk.correction(1006).plea == Plea { share: 90, grounds: "We bought 15 points in May." }

    tab.click("Withdraw the objection about Dagur")
    tab.click(css("dialog button", text: "Withdraw"))
    expect tab.is_visible("Object about Dagur") and not tab.is_visible("Your objections")
  })
}

test "someone who acts for two owners sees each one's figures and objections apart"
    with scenarios, test_tabs {
  play(() => {
    desk = published()
    bo = desk.representative("bo", "Bára ehf.")
    desk.appoint("bo", "Eyri ehf.")
    desk.lodge(bo, 1005, 11)
    tab = bo.open_tab("/lists/{desk.id}")
    expect tab.texts(css(".headline h2")) == ["32,500 kg", "13,000 kg"]
    expect tab.texts(css(".objection h3")) == ["Elding: a share of 11, in place of 10"]
    expect tab.count(css("[aria-label='Eyri ehf.'] .objection")) == 1
  })
}

test "an owner who is still typing at the deadline is told, and keeps their text"
    with scenarios, test_tabs {
  play(() => {
    desk = published()
    tab = desk.representative("bo", "Bára ehf.").open_tab("/lists/{desk.id}")
    tab.click("Object about Björg")
    tab.type("The share that it should have", "30")
    tab.type("Your grounds", "A long story.")
    pass_deadline()
    test_tabs.wait(5s)
    tab.click("Lodge objection")
    expect tab.is_visible("The deadline for objections has passed.")
      and tab.value("Your grounds") == "A long story."
  })
}
