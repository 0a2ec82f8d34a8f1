// Deciding corrections. deciding_transfers.tests has the other kind of objection.
import calls { Edit, Seen }
import tasks
import test_tabs { css, in_row, wait }
import server/scenarios
import ../share/fleet { Entry }
import ../share/terms { Terms }
import ./account { signed_in }
import ./helpers { bar_style, cod, cod_fleet, draft_of, plea, published, rows }
import ./main { play }
import ./old_data { play_before_role_rules }
import ./people { id_of, invited }
import ./objections { Verdict }
import ./representatives

test "an owner is shown the decision, and then can't change the objection" with scenarios {
  play(() => {
    desk = published()
    (bo, before) = (desk.representative("bo", "Bára ehf."), desk.kilograms())
    desk.lodge(bo, 1002, 30)
    desk.decide(1002, :upheld)
    seen = copy bo.send(Server.objections.all(desk.id))[0]
    expect seen.ruling?.verdict == :upheld and seen.ruling?.reply == "We checked the register."
    expect desk.kilograms() == before

    decided = "The office has decided this objection, so it can't be changed."
    expect bo.send(Server.objections.amend(desk.id, 1002, Edit.of(plea(30), plea(90)))) fails e
      and e.message == decided
    expect bo.send(Server.objections.withdraw(Seen.of(seen))) fails e and e.message == decided
    expect bo.send(Server.deciding.reopen(Seen.of(seen))) fails e and e.kind is :forbidden
  })
}

test "an objection isn't upheld if its owner has changed or withdrawn it since" with scenarios {
  play(() => {
    desk = published()
    bo = desk.representative("bo", "Bára ehf.")
    desk.lodge(bo, 1002, 26)
    upholding = Server.deciding.decide(Seen.of(desk.correction(1002)), :upheld, "Fine.")
    _ = bo.send(Server.objections.amend(desk.id, 1002, Edit.of(plea(26), plea(2_600))))
    expect desk.office.send(upholding) fails e and e.message.contains("changed since you saw it")
    bo.send(Server.objections.withdraw(Seen.of(bo.send(Server.objections.all(desk.id))[0])))
    expect desk.office.send(upholding) fails e and e.message == "That objection has been withdrawn."
  })
}

test "when two officers decide at once, only one decision stands" with scenarios {
  play(() => {
    desk = published()
    desk.lodge(desk.representative("bo", "Bára ehf."), 1002, 30)
    (officers, seen) = ([desk.office, invited("olga", :officer).0], Seen.of(desk.correction(1002)))
    replies = tasks.map_index(
      2,
      i => officers[i].post_call(Server.deciding.decide(seen, Verdict.all[i], "So be it.")),
    )
    refused = replies.find_where(reply => reply.contains("already been decided"))
      else panic("both were saved")
    expect desk.correction(1002).ruling?.verdict == Verdict.all[1 - refused]
  })
}

test "a decision can be taken back, and a late copy of it doesn't undo that" with scenarios {
  play(() => {
    desk = published()
    desk.lodge(desk.representative("bo", "Bára ehf."), 1002, 30)
    upholding = Server.deciding.decide(Seen.of(desk.correction(1002)), :upheld, "Fine.")
    desk.office.send(upholding)
    desk.reopen(1002)
    expect desk.office.send(upholding) fails e and e.message.contains("changed since you saw it")
    expect desk.correction(1002).ruling is none and desk.correction(1002).reopened_at is not none
  })
}

test "a representative who becomes an officer can't decide what they lodged" with scenarios {
  play_before_role_rules((desk, bo) => {
    (bara, bo_id) = (desk.owner_id("Bára ehf."), id_of(desk.office, "bo"))
    desk.lodge(bo, 1002, 30)
    desk.office.send(Server.representatives.remove(bara, bo_id))

    seen = copy bo.send(Server.objections.all(desk.id))[0]
    expect not seen.may_decide
    expect bo.send(Server.deciding.decide(Seen.of(seen), :upheld, "Mine.")) fails e
      and e.message == "You have acted for this owner, so another officer has to decide."
  })
}

test "an officer can't take themselves off an owner, and then uphold its objection" with scenarios {
  play_before_role_rules((desk, bo) => {
    (bara, bo_id) = (desk.owner_id("Bára ehf."), id_of(desk.office, "bo"))
    desk.lodge(desk.representative("bea", "Bára ehf."), 1002, 30)
    stepping_down = bo.post_call(Server.representatives.remove(bara, bo_id))

    seen = copy bo.send(Server.objections.all(desk.id))[0]
    expect bo.send(Server.deciding.decide(Seen.of(seen), :upheld, "Ours.")) fails e
      and e.message == "You have acted for this owner, so another officer has to decide."
    expect stepping_down.contains("Another officer has to take you off this owner.")
  })
}

// ## Through the page

test "an officer sees what an objection does to everyone, and upholds it"
    with scenarios, test_tabs {
  play(() => {
    desk = published()
    dan = desk.representative("dan", "Drangur ehf.")
    desk.lodge(dan, 1006, 17.5)
    tab = desk.office.open_tab("/")
    expect tab.texts(css("dd.warning")) == ["1"]
    tab.visit("/lists/{desk.id}?tab=objections")
    expect rows(tab, "Objections") == ["Dagur | Drangur ehf. | 2.5 | 17.5 | Waiting | Review"]
    tab.click("Review Dagur")

    // The three under the cap would have 65 points, so each point would get 1,000 kg.
    expect tab.texts(css(".estimate dd"))
      == ["3,250 → 17,500 kg (+14,250)", "19,500 → 30,000 kg (+10,500)"]
    expect tab.is_visible("1 owner gains 10,500 kg. 2 owners lose 10,500 kg.")
    expect rows(tab, "Changes") == [
      "Drangur ehf. | 19,500 | 30,000 | +10,500",
      "Bára ehf. | 32,500 | 25,000 | −7,500",
      "Eyri ehf. | 13,000 | 10,000 | −3,000",
      "Alda hf. stays at the cap | 35,000 | 35,000 | 0",
    ]
    expect bar_style(tab, 1, "change-bar .gain") == "width: 100%;"
    expect bar_style(tab, 2, "change-bar .loss") == "width: 71.4%;"
    tab.click("By vessel")
    expect rows(tab, "Changes")[2] == "Dögg Drangur ehf. | 16,250 | 12,500 | −3,750"

    tab.type("Your reasons, for the owner", "The sale is in the register.")
    tab.click("Uphold")
    owners_tab = dan.open_tab("/lists/{desk.id}")
    expect owners_tab.is_visible("Upheld") and owners_tab.is_visible("The sale is in the register.")
    expect not owners_tab.is_visible("Withdraw the objection about Dagur")

    tab.click("Reopen")
    tab.click("Take it back")
    tab.type("Your reasons, for the owner", "It was another Dagur.")
    tab.click("Reject")
    expect desk.correction(1006).ruling?.verdict == :rejected
  })
}

test "a preview counts what's upheld and what's ticked, and nothing that's rejected"
    with scenarios, test_tabs {
  play(() => {
    desk = published()
    desk.lodge(desk.representative("ann", "Alda hf."), 1001, 0)
    desk.lodge(desk.representative("eva", "Eyri ehf."), 1005, 20)
    desk.lodge(desk.representative("dan", "Drangur ehf."), 1006, 99)
    desk.decide(1005, :upheld)
    desk.decide(1006, :rejected)
    tab = desk.office.open_tab("/lists/{desk.id}?tab=objections")
    expect rows(tab, "Changes")[0] == "Eyri ehf. | 13,000 | 21,667 | +8,667"

    // There would be 80 points and nobody at the cap, so each point would get 1,250 kg.
    tab.click(in_row("Ásdís", css("input[type=checkbox]")))
    expect rows(tab, "Changes") == [
      "Eyri ehf. | 13,000 | 25,000 | +12,000",
      "Alda hf. leaves the cap | 35,000 | 25,000 | −10,000",
      "Bára ehf. | 32,500 | 31,250 | −1,250",
      "Drangur ehf. | 19,500 | 18,750 | −750",
    ]

    tab.click("Review Ásdís")
    expect rows(tab, "Changes").has("Eyri ehf. | 21,667 | 25,000 | +3,333")
  })
}

test "Uphold is stopped once if the owner amends while the officer reads"
    with scenarios, test_tabs {
  play(() => {
    desk = published()
    bo = desk.representative("bo", "Bára ehf.")
    desk.lodge(bo, 1002, 26)
    tab = desk.office.open_tab("/lists/{desk.id}/objections/1002")
    tab.type("Your reasons, for the owner", "One point is fair.")
    _ = bo.send(Server.objections.amend(desk.id, 1002, Edit.of(plea(26), plea(2_600))))
    wait(2s)
    tab.click("Uphold")
    expect tab.has_text(css("body"), "has changed since") and desk.correction(1002).ruling is none
    expect bo.open_tab("/lists/{desk.id}/objections/1002")
      .is_visible("Only the office reviews objections.")
  })
}

test "an officer goes round the objections that are waiting" with scenarios, test_tabs {
  play(() => {
    desk = published()
    (ann, dan) =
      (desk.representative("ann", "Alda hf."), desk.representative("dan", "Drangur ehf."))
    for (member, number) in [(ann, 1001), (ann, 1003), (dan, 1004), (dan, 1006)] {
      desk.lodge(member, number, 1)
    }

    desk.decide(1004, :rejected)
    tab = desk.office.open_tab("/lists/{desk.id}?tab=objections")
    expect tab.is_visible("3 waiting")
    tab.click("Review Ásdís")
    for name in ["Arnar", "Dagur", "Ásdís"] { tab.click("Next waiting: {name}") }
  })
}

test "a preview says when an objection would leave catch unassignable" with scenarios, test_tabs {
  play(() => {
    desk = published()
    dan = desk.representative("dan", "Drangur ehf.")
    for number in [1004, 1006] {
      desk.lodge(dan, number, 0)
      desk.decide(number, :upheld)
    }

    desk.lodge(desk.representative("eva", "Eyri ehf."), 1005, 0)
    tab = desk.office.open_tab("/lists/{desk.id}/objections/1005")
    expect tab.is_visible(
      "1 owner loses 30,000 kg. The unassignable remainder goes from 0 kg to 30,000 kg."
    )
  })
}

test "the page's preview is exact at the largest catch and shares" with scenarios, test_tabs {
  play(() => {
    office = signed_in("admin")
    terms = Terms { ..cod, allowed_catch: 10_000_000_000, cap: 100 }
    entries = cod_fleet[..3].map(entry => Entry { ..entry, owner: entry.name, share: 1_000_000 })
    desk = draft_of(office, terms, entries)
    desk.publish()

    // The three were tied for the spare kilogram, and the smallest step settles that.
    desk.lodge(desk.representative("ann", "Ásdís"), 1001, 999_999.9999999)
    expect rows(office.open_tab("/lists/{desk.id}/objections/1001"), "Changes") == [
      "Ásdís | 3,333,333,334 | 3,333,333,333 | −1",
      "Björg | 3,333,333,333 | 3,333,333,334 | +1",
      "Arnar | 3,333,333,333 | 3,333,333,333 | 0",
    ]
  })
}
