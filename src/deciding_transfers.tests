import calls { Edit, Seen }
import tasks
import test_tabs { BrowserTab, css, wait }
import server/scenarios { move_clock }
import ./helpers { Harbor, harbor, march, rows, skip_to }
import ./main { play }
import ./old_data { play_before_role_rules }
import ./people { id_of }
import ./deciding
import ./representatives
import ./transfers
import ./account

// Eyri lodges 2 from 1004 to 1005, on 1 March at 10:00.
fn lodged() -> Harbor {
  it = harbor()
  skip_to(1, 10)
  it.desk.lodge_transfer(it.eyri, 2, 1004, 1005)
  it
}

fn must_wait_until(day: Str) -> Text {
  "The seller hasn't answered, so this can't be upheld until 2027-03-{day} at 10:00, Icelandic time."
}

test "a silent seller has seven days" with scenarios {
  play(() => {
    Harbor { desk, .. } = lodged()
    skip_to(8, 9)
    move_clock(59m)
    expect desk.decide_transfer(1004, 1005, :upheld) fails e and e.message == must_wait_until("08")
    expect desk.publish_final() fails e
      and e.message
        == "The transfer from vessel 1004 to vessel 1005 is still waiting for a decision."
    move_clock(1m)
    desk.decide_transfer(1004, 1005, :upheld)
  })
}

test "a dispute ends the wait and doesn't bind the officer, who has to have seen it"
    with scenarios {
  play(() => {
    Harbor { desk, drangur, .. } = lodged()
    stale = Seen.of(desk.transfer(desk.office, 1004, 1005))
    skip_to(5, 12)
    desk.answer(drangur, 1004, 1005, stance: :disputed)
    expect desk.office.send(Server.deciding.decide_transfer(stale, :upheld, "Yes.", "Yes.")) fails e
      and e.message.contains("changed since you saw it")
    desk.decide_transfer(1004, 1005, :upheld)
  })
}

test "a transfer may be rejected at once, and reopening it starts the seven days again"
    with scenarios {
  play(() => {
    Harbor { desk, drangur, eyri, .. } = lodged()
    desk.decide_transfer(1004, 1005, :rejected)
    skip_to(9, 10)
    desk.reopen_transfer(1004, 1005)
    for reader in [drangur, eyri, desk.office] {
      expect desk.transfer(reader, 1004, 1005).wait_ends is some(end)
        and march(16) - 2h <= end < march(16) - 2h + 1s
    }

    skip_to(16, 9)
    move_clock(59m)
    expect desk.decide_transfer(1004, 1005, :upheld) fails e and e.message == must_wait_until("16")
    move_clock(1m)
    desk.decide_transfer(1004, 1005, :upheld)
  })
}

test "a decided transfer can't be changed, and reopening it keeps the answer but not the reasons"
    with scenarios {
  play(() => {
    Harbor { desk, drangur, eyri, .. } = lodged()
    desk.answer(drangur, 1004, 1005)
    desk.decide_transfer(1004, 1005, :rejected)
    decided = "The office has decided this objection, so it can't be changed."
    amending = Server.transfers.amend(desk.id, 1005, 1004, Edit.of("contract 17", "contract 18"))
    expect eyri.send(amending) fails e and e.message == decided
    expect desk.withdraw_transfer(eyri, 1004, 1005) fails e and e.message == decided
    expect desk.answer(drangur, 1004, 1005) fails e and e.message == decided
    expect desk.lodge_transfer(eyri, 1, 1004, 1005) fails e and e.message.contains("already")

    desk.reopen_transfer(1004, 1005)
    seen = desk.transfer(desk.office, 1004, 1005)
    expect seen.ruling is none and seen.answer?.text == "We have our own copy."
    desk.decide_transfer(1004, 1005, :upheld)
  })
}

test "each owner gets their own reasons, and one owner gets one set with no wait" with scenarios {
  play(() => {
    Harbor { desk, drangur, eyri, .. } = lodged()
    desk.lodge_transfer(drangur, 3, 1004, 1006)
    (between_two, within_one) =
      (desk.transfer(desk.office, 1004, 1005), desk.transfer(desk.office, 1004, 1006))
    for deciding_call in [
      Server.deciding.decide_transfer(Seen.of(between_two), :rejected, "No.", none),
      Server.deciding.decide_transfer(Seen.of(within_one), :rejected, "No.", "No."),
    ] {
      expect desk.office.send(deciding_call) fails e
        and e.message == "Give each owner one set of reasons."
    }

    desk.decide_transfer(1004, 1006, :upheld)
    desk.decide_transfer(1004, 1005, :rejected)
    (buyers, sellers) =
      (desk.transfer(eyri, 1004, 1005).ruling, desk.transfer(drangur, 1004, 1005).ruling)
    expect buyers?.to_buyer == "no signature" and buyers?.to_seller is none
    expect sellers?.to_seller == "bank record accepted" and sellers?.to_buyer is none
  })
}

test "the office is sent a transfer's texts only when it reviews that one" with scenarios {
  play(() => {
    Harbor { desk, drangur, eyri, .. } = lodged()
    desk.answer(drangur, 1004, 1005, reasons: "never paid")
    desk.decide_transfer(1004, 1005, :upheld)
    desk.lodge_transfer(eyri, 1, 1006, 1005, grounds: "contract 18")
    reviewed = transfers.Ends { buyer: 1005, seller: 1006 }
    reply = desk.office.post_call(Server.transfers.all(desk.id, reviewed))
    expect reply.contains("contract 18") and reply.contains("upheld")
    for text in ["contract 17", "never paid", "no signature", "bank record"] {
      expect not reply.contains(text)
    }
  })
}

const has_a_part = "You have acted for the buyer or the seller, so another officer has to decide."

test "whoever wrote for either side can't decide it as an officer, even if a colleague wrote later"
    with scenarios {
  (name, owner) = each(("dan", "Drangur ehf."), ("eva", "Eyri ehf."), ("egil", "Eyri ehf."))
  play(() => {
    Harbor { desk, drangur, .. } = lodged()
    desk.answer(drangur, 1004, 1005, stance: :disputed, reasons: "never paid")
    desk.answer(desk.representative("dora", "Drangur ehf."), 1004, 1005)
    _ = desk.representative("egil", "Eyri ehf.")
      .send(Server.transfers.amend(desk.id, 1005, 1004, Edit.of("contract 17", "contract 18")))

    id = id_of(desk.office, name)
    desk.office.send(Server.representatives.remove(desk.owner_id(owner), id))
    desk.office.send(Server.people.set_role(id, :officer))
    own_desk = helpers.Desk { ..desk, office: account.signed_in(name) }
    expect not desk.transfer(own_desk.office, 1004, 1005).may_decide
    expect own_desk.decide_transfer(1004, 1005, :rejected) fails e and e.message == has_a_part
    desk.decide_transfer(1004, 1005, :rejected)
    expect own_desk.reopen_transfer(1004, 1005) fails e and e.message == has_a_part
  })
}

test "an officer who still acts for the buyer or the seller can't decide it" with scenarios {
  (owner, seller, buyer) = each(("Bára ehf.", 1005, 1002), ("Eyri ehf.", 1002, 1005))
  play_before_role_rules((desk, bo) => {
    desk.lodge_transfer(desk.representative("eva", owner), 2, seller, buyer)
    expect helpers.Desk { ..desk, office: bo }.decide_transfer(seller, buyer, :rejected) fails e
      and e.message == has_a_part
  })
}

test "of a changed answer and a decision at the same time, exactly one goes through"
    with scenarios {
  play(() => {
    Harbor { desk, drangur, .. } = lodged()
    desk.answer(drangur, 1004, 1005)
    (sellers, officers) =
      (Seen.of(desk.transfer(drangur, 1004, 1005)), Seen.of(desk.transfer(desk.office, 1004, 1005)))
    (answering, upholding) = tasks.all(
      () => drangur.post_call(Server.transfers.answer(sellers, :disputed, "never paid")),
      () => desk.office.post_call(
        Server.deciding.decide_transfer(officers, :upheld, "Yes.", "Yes.")
      ),
    )
    now = desk.transfer(desk.office, 1004, 1005)
    is_upheld = now.ruling is not none
    expect (upholding.status() < 300, answering.status() < 300) == (is_upheld, not is_upheld)
    expect (now.stance == :agreed) == is_upheld
  })
}

// ## Through the page

test "an officer is told of the wait, reads the answer that comes, and gives each owner reasons"
    with scenarios, test_tabs {
  play(() => {
    Harbor { desk, drangur, eyri, .. } = lodged()
    tab = desk.office.open_tab("/lists/{desk.id}?tab=objections")
    expect tab.is_visible("1 waiting")
    expect rows(tab, "Objections") == [
      "Elding | Eyri ehf. | 10 | +2 from Dögg (1004) | Waiting No answer, wait ends Mar 8, 2027, 10:00 AM | Review",
    ]
    tab.click("Review the transfer from Dögg to Elding")
    expect tab.has_text(css(".hearing"), "it can't be upheld before Mar 8, 2027, 10:00")
    expect tab.texts(css(".estimate dd")) == [
      "13,000 → 15,600 kg (+2,600)",
      "13,000 → 15,600 kg (+2,600)",
      "16,250 → 13,650 kg (−2,600)",
      "19,500 → 16,900 kg (−2,600)",
    ]
    expect tab.is_visible("1 owner gains 2,600 kg. 1 owner loses 2,600 kg.")

    tab.type("Your reasons, for Eyri ehf.", "no signature")
    tab.type("Your reasons, for Drangur ehf.", "bank record accepted")
    tab.click("Uphold")
    expect tab.is_visible(must_wait_until("08"))

    desk.answer(drangur, 1004, 1005, stance: :disputed, reasons: "never paid")
    wait(2s)
    expect tab.texts(css(".transfer blockquote")) == ["contract 17", "never paid"]
    tab.click("Uphold")
    expect tab.has_text(css("body"), "has changed since")
    expect desk.transfer(desk.office, 1004, 1005).ruling is none
    tab.click("Uphold")
    (buyers, sellers) = (eyri.open_tab("/lists/{desk.id}"), drangur.open_tab("/lists/{desk.id}"))
    expect buyers.is_visible("Upheld") and sellers.is_visible("Upheld")
    expect buyers.texts(css("blockquote")) == ["contract 17", "no signature"]
    expect sellers.texts(css("blockquote")) == ["never paid", "bank record accepted"]

    tab.click("Reopen")
    tab.click("Take it back")
    expect desk.transfer(eyri, 1004, 1005).ruling is none
    expect eyri.open_tab("/lists/{desk.id}/transfers/1005/1004")
      .is_visible("Only the office reviews objections.")
  })
}

fn statuses(tab: BrowserTab) -> List<Text> { tab.texts(css("td:has(.badge)")) }

test "the office's table says whether each waiting transfer's seller has been heard"
    with scenarios, test_tabs {
  play(() => {
    Harbor { desk, bara, drangur, eyri, .. } = lodged()
    for seller in [1002, 1006] { desk.lodge_transfer(eyri, 1, seller, 1005) }
    desk.answer(bara, 1002, 1005)
    desk.answer(drangur, 1004, 1005, stance: :disputed)
    tab = desk.office.open_tab("/lists/{desk.id}?tab=objections")
    expect rows(tab, "Objections") == [
      "Elding | Eyri ehf. | 10 | +1 from Björg (1002) | Waiting Seller agreed | Review",
      "Elding | Eyri ehf. | 10 | +2 from Dögg (1004) | Waiting Seller disputed | Review",
      "Elding | Eyri ehf. | 10 | +1 from Dagur (1006) | Waiting No answer, wait ends Mar 8, 2027, 10:00 AM | Review",
    ]

    skip_to(8, 9)
    move_clock(59m)
    tab.reload()
    expect statuses(tab)[2] == "Waiting No answer, wait ends Mar 8, 2027, 10:00 AM"
    wait(65s)
    expect statuses(tab) == [
      "Waiting Seller agreed",
      "Waiting Seller disputed",
      "Waiting No answer, wait ended Mar 8, 2027, 10:00 AM",
    ]
  })
}

test "the table has each transfer's own wait, and none for one that needs no hearing"
    with scenarios, test_tabs {
  play(() => {
    Harbor { desk, bara, drangur, eyri, .. } = lodged()
    desk.lodge_transfer(bara, 1, 1004, 1002)
    desk.lodge_transfer(eyri, 1, 1006, 1005)
    desk.lodge_transfer(drangur, 3, 1004, 1006)
    for seller in [1004, 1006] { desk.decide_transfer(seller, 1005, :rejected) }
    skip_to(9, 10)
    desk.reopen_transfer(1004, 1005)
    tab = desk.office.open_tab("/lists/{desk.id}?tab=objections")
    expect statuses(tab) == [
      "Waiting No answer, wait ended Mar 8, 2027, 10:00 AM",
      "Waiting No answer, wait ends Mar 16, 2027, 10:00 AM",
      "Waiting",
      "Rejected",
    ]

    desk.close(:withdrawn)
    tab.reload()
    expect statuses(tab) == ["Rejected", "Lapsed", "Lapsed", "Lapsed"]
  })
}

test "a review has every other objection that touches either vessel, and no others"
    with scenarios, test_tabs {
  play(() => {
    Harbor { desk, alda, bara, drangur, eyri } = lodged()
    desk.lodge(drangur, 1004, 15)
    desk.lodge_transfer(drangur, 3, 1004, 1006)
    desk.lodge_transfer(bara, 1, 1005, 1002)
    desk.decide_transfer(1005, 1002, :rejected)
    desk.lodge_transfer(alda, 1, 1006, 1001)
    desk.lodge(drangur, 1006, 1)
    tab = desk.office.open_tab("/lists/{desk.id}/transfers/1005/1004")
    expect tab.texts(css(".related a")) == [
      "1 from Elding (1005) to Björg (1002)",
      "A share of 15 for Dögg (1004)",
      "3 from Dögg (1004) to Dagur (1006)",
    ]
    expect tab.texts(css(".related .badge")) == ["Rejected", "Waiting", "Waiting"]

    tab.click("Next waiting: Dagur")
    tab.click("Next waiting: the transfer from Dögg to Dagur")
    expect tab.count(css("textarea")) == 1
    tab.type("Your reasons, for Drangur ehf.", "It's in the register.")
    tab.click("Uphold")
    expect desk.transfer(drangur, 1004, 1006).ruling?.verdict == :upheld

    desk.withdraw_transfer(eyri, 1004, 1005)
    tab.visit("/lists/{desk.id}/transfers/1005/1004")
    expect tab.is_visible("There's no such transfer. Its buyer may have withdrawn it.")
  })
}
