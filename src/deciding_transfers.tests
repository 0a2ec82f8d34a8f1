import calls { Edit, Seen }
import tasks
import server/scenarios { move_clock }
import ./earlier_release { play_on_earlier_data }
import ./helpers { Harbor, harbor, march, skip_to }
import ./main { play }
import ./people { id_of }
import ./deciding
import ./representatives
import ./transfers
import ./account

// Eyri lodges 2 from 1004 to 1005, on 1 March at 10:00.
fn lodged() -> Harbor {
  it = harbor()
  skip_to(1, 10)
  it.desk.lodge_transfer(it.eyri, 2, 1004, 1005)
  it
}

fn must_wait_until(day: Str) -> Text {
  "The seller hasn't answered, so this can't be upheld until 2027-03-{day} at 10:00, Icelandic time."
}

test "a silent seller has seven days" with scenarios {
  play(() => {
    Harbor { desk, .. } = lodged()
    skip_to(8, 9)
    move_clock(59m)
    expect desk.decide_transfer(1004, 1005, :upheld) fails e and e.message == must_wait_until("08")
    expect desk.publish_final() fails e
      and e.message
        == "The transfer from vessel 1004 to vessel 1005 is still waiting for a decision."
    move_clock(1m)
    desk.decide_transfer(1004, 1005, :upheld)
  })
}

test "a dispute ends the wait and doesn't bind the officer, who has to have seen it"
    with scenarios {
  play(() => {
    Harbor { desk, drangur, .. } = lodged()
    stale = Seen.of(desk.transfer(desk.office, 1004, 1005))
    skip_to(5, 12)
    desk.answer(drangur, 1004, 1005, stance: :disputed)
    expect desk.office.send(Server.deciding.decide_transfer(stale, :upheld, "Yes.", "Yes.")) fails e
      and e.message.contains("changed since you saw it")
    desk.decide_transfer(1004, 1005, :upheld)
  })
}

test "a transfer may be rejected at once, and reopening it starts the seven days again"
    with scenarios {
  play(() => {
    Harbor { desk, drangur, eyri, .. } = lodged()
    desk.decide_transfer(1004, 1005, :rejected)
    skip_to(9, 10)
    desk.reopen_transfer(1004, 1005)
    for reader in [drangur, eyri, desk.office] {
      expect desk.transfer(reader, 1004, 1005).wait_ends is some(end)
        and march(16) - 2h <= end < march(16) - 2h + 1s
    }

    skip_to(16, 9)
    move_clock(59m)
    expect desk.decide_transfer(1004, 1005, :upheld) fails e and e.message == must_wait_until("16")
    move_clock(1m)
    desk.decide_transfer(1004, 1005, :upheld)
  })
}

test "a decided transfer can't be changed, and reopening it keeps the answer but not the reasons"
    with scenarios {
  play(() => {
    Harbor { desk, drangur, eyri, .. } = lodged()
    desk.answer(drangur, 1004, 1005)
    desk.decide_transfer(1004, 1005, :rejected)
    decided = "The office has decided this objection, so it can't be changed."
    amending = Server.transfers.amend(desk.id, 1005, 1004, Edit.of("contract 17", "contract 18"))
    expect eyri.send(amending) fails e and e.message == decided
    expect desk.withdraw_transfer(eyri, 1004, 1005) fails e and e.message == decided
    expect desk.answer(drangur, 1004, 1005) fails e and e.message == decided
    expect desk.lodge_transfer(eyri, 1, 1004, 1005) fails e and e.message.contains("already")

    desk.reopen_transfer(1004, 1005)
    seen = desk.transfer(desk.office, 1004, 1005)
    expect seen.ruling is none and seen.answer?.text == "We have our own copy."
    desk.decide_transfer(1004, 1005, :upheld)
  })
}

test "each owner gets their own reasons, and one owner gets one set with no wait" with scenarios {
  play(() => {
    Harbor { desk, drangur, eyri, .. } = lodged()
    desk.lodge_transfer(drangur, 3, 1004, 1006)
    (between_two, within_one) =
      (desk.transfer(desk.office, 1004, 1005), desk.transfer(desk.office, 1004, 1006))
    for deciding_call in [
      Server.deciding.decide_transfer(Seen.of(between_two), :rejected, "No.", none),
      Server.deciding.decide_transfer(Seen.of(within_one), :rejected, "No.", "No."),
    ] {
      expect desk.office.send(deciding_call) fails e
        and e.message == "Give each owner one set of reasons."
    }

    desk.decide_transfer(1004, 1006, :upheld)
    desk.decide_transfer(1004, 1005, :rejected)
    (buyers, sellers) =
      (desk.transfer(eyri, 1004, 1005).ruling, desk.transfer(drangur, 1004, 1005).ruling)
    expect buyers?.to_buyer == "no signature" and buyers?.to_seller is none
    expect sellers?.to_seller == "bank record accepted" and sellers?.to_buyer is none
  })
}

const has_a_part = "You have acted for the buyer or the seller, so another officer has to decide."

test "whoever wrote for either side can't decide it as an officer, even if a colleague wrote later"
    with scenarios {
  (name, owner) = each(("dan", "Drangur ehf."), ("eva", "Eyri ehf."), ("egil", "Eyri ehf."))
  play(() => {
    Harbor { desk, drangur, .. } = lodged()
    desk.answer(drangur, 1004, 1005, stance: :disputed, reasons: "never paid")
    desk.answer(desk.representative("dora", "Drangur ehf."), 1004, 1005)
    _ = desk.representative("egil", "Eyri ehf.")
      .send(Server.transfers.amend(desk.id, 1005, 1004, Edit.of("contract 17", "contract 18")))

    id = id_of(desk.office, name)
    desk.office.send(Server.representatives.remove(desk.owner_id(owner), id))
    desk.office.send(Server.people.set_role(id, :officer))
    own_desk = helpers.Desk { ..desk, office: account.signed_in(name) }
    expect not desk.transfer(own_desk.office, 1004, 1005).may_decide
    expect own_desk.decide_transfer(1004, 1005, :rejected) fails e and e.message == has_a_part
    desk.decide_transfer(1004, 1005, :rejected)
    expect own_desk.reopen_transfer(1004, 1005) fails e and e.message == has_a_part
  })
}

test "an officer who still acts for the buyer or the seller can't decide it" with scenarios {
  (owner, seller, buyer) = each(("Bára ehf.", 1005, 1002), ("Eyri ehf.", 1002, 1005))
  play_on_earlier_data((desk, bo) => {
    desk.lodge_transfer(desk.representative("eva", owner), 2, seller, buyer)
    expect helpers.Desk { ..desk, office: bo }.decide_transfer(seller, buyer, :rejected) fails e
      and e.message == has_a_part
  })
}

test "of a changed answer and a decision at the same time, exactly one goes through"
    with scenarios {
  play(() => {
    Harbor { desk, drangur, .. } = lodged()
    desk.answer(drangur, 1004, 1005)
    (sellers, officers) =
      (Seen.of(desk.transfer(drangur, 1004, 1005)), Seen.of(desk.transfer(desk.office, 1004, 1005)))
    (answering, upholding) = tasks.all(
      () => drangur.post_call(Server.transfers.answer(sellers, :disputed, "never paid")),
      () => desk.office.post_call(
        Server.deciding.decide_transfer(officers, :upheld, "Yes.", "Yes.")
      ),
    )
    now = desk.transfer(desk.office, 1004, 1005)
    is_upheld = now.ruling is not none
    expect (upholding.status() < 300, answering.status() < 300) == (is_upheld, not is_upheld)
    expect (now.stance == :agreed) == is_upheld
  })
}
