import tasks
import test_tabs { BrowserTab, css }
import server/scenarios { kill, move_clock, start, stored_rows }
import ../share/fleet { Entry }
import ./account { signed_in }
import ./helpers { Harbor, cod, cod_fleet, draft_of, harbor, pass_deadline }
import ./main { play }

test "a transfer is seen by both sides and the office, but its text not by the seller"
    with scenarios {
  play(() => {
    Harbor { desk, alda, drangur, eyri, .. } = harbor()
    desk.lodge_transfer(eyri, 2, 1004, 1005)
    kill()
    start([])
    for reader in [eyri, desk.office] {
      seen = desk.transfer(reader, 1004, 1005)
      expect seen.amount == 2 and seen.grounds?.text == "contract 17" and seen.grounds?.by == "eva"
    }

    sellers_view = desk.transfer(drangur, 1004, 1005)
    expect sellers_view.amount == 2 and sellers_view.grounds is none
    expect desk.transfers(alda).is_empty()
  })
}

test "a transfer has to fit the seller's recorded share, and be the only one from that vessel"
    with scenarios {
  play(() => {
    Harbor { desk, eyri, .. } = harbor()
    expect desk.lodge_transfer(eyri, 12.5000001, 1004, 1005) fails e
      and e.message == "That's more than the seller's recorded share."
    expect desk.lodge_transfer(eyri, 1, 1005, 1005) fails e
      and e.message == "Choose two different vessels."
    expect desk.lodge_transfer(eyri, 1, 9999, 1005) fails e
      and e.message == "There's no vessel 9999 on this list."
    expect desk.lodge_transfer(eyri, 1, 1004, 1002) fails e and e.kind is :forbidden
    expect desk.transfers(desk.office).is_empty()

    desk.lodge_transfer(eyri, 12.5, 1004, 1005)
    desk.lodge_transfer(eyri, 1, 1006, 1005)
    desk.lodge(eyri, 1005, 11)
    expect desk.lodge_transfer(eyri, 1, 1004, 1005) fails e
      and e.message == "There's already a transfer from Dögg to Elding."
    expect desk.transfers(desk.office).map(it => it.amount) == [12.5, 1]
  })
}

test "an amount is above 0, and has up to seven decimals" with scenarios {
  (amount, is_taken) = each(("0", false), ("-1", false), ("0.00000011", false), ("0.0000001", true))
  play(() => {
    Harbor { desk, eyri, .. } = harbor()
    transfer = `{"buyer":1005,"seller":1004,"amount":` + amount + "}"
    body = "\{\"list_id\":\"{desk.id}\",\"transfer\":{transfer},\"grounds\":\"Why.\"}"
    expect eyri.post("/_calls/transfers/lodge", body).status() == if is_taken { 200 } else { 400 }
    expect desk.transfers(desk.office).is_empty() != is_taken
  })
}

test "a transfer can take the buyer's recorded share up to 1,000,000, and no further"
    with scenarios {
  play(() => {
    fleet: List<Entry> = [Entry { ..cod_fleet[0], share: 999_998 }, cod_fleet[1]]
    desk = draft_of(signed_in("admin"), cod, fleet)
    desk.publish()
    ann = desk.representative("ann", "Alda hf.")
    expect desk.lodge_transfer(ann, 2.0000001, 1002, 1001) fails e
      and e.message == "That would take the buyer's share over 1,000,000."
    desk.lodge_transfer(ann, 2, 1002, 1001)
  })
}

test "only the buyer amends or withdraws a transfer, and after the deadline only withdraws it"
    with scenarios {
  play(() => {
    Harbor { desk, bara, drangur, eyri, .. } = harbor()
    desk.lodge_transfer(eyri, 2, 1004, 1005)
    amending = Server.transfers.amend(desk.id, 1005, 1004, Edit.of("contract 17", "contract 18"))
    for other in [drangur, bara, desk.office] {
      expect other.send(amending) fails e and e.kind is :forbidden
      expect other.send(Server.transfers.withdraw(Seen.of(desk.transfer(eyri, 1004, 1005)))) fails e
        and e.kind is :forbidden
    }

    _ = eyri.send(amending)
    expect desk.transfer(desk.office, 1004, 1005).grounds?.text == "contract 18"
    pass_deadline()
    too_late = "The deadline for objections has passed."
    expect eyri.send(amending) fails e and e.message == too_late
    expect desk.lodge_transfer(eyri, 1, 1006, 1005) fails e and e.message == too_late
    desk.withdraw_transfer(eyri, 1004, 1005)
    expect desk.transfers(desk.office).is_empty()
  })
}

test "when two colleagues lodge a transfer at once, one is told of the other" with scenarios {
  play(() => {
    Harbor { desk, eyri, .. } = harbor()
    colleagues = [eyri, desk.representative("egil", "Eyri ehf.")]
    amounts: List<Amount> = [1, 2]
    replies = tasks.map_index(2, i => {
      transfer = Transfer { buyer: 1005, seller: 1004, amount: amounts[i] }
      colleagues[i].post_call(Server.transfers.lodge(desk.id, transfer, "We bought it."))
    })

    refused = replies.find_where(reply => reply.contains("already a transfer"))
      else panic("both were saved")
    expect desk.transfer(eyri, 1004, 1005).amount == amounts[1 - refused]
  })
}

// ## The seller's answer

test "a seller answers, even after the deadline, and the buyer sees only which they chose"
    with scenarios {
  play(() => {
    Harbor { desk, drangur, eyri, .. } = harbor()
    desk.lodge_transfer(eyri, 2, 1004, 1005)
    desk.answer(drangur, 1004, 1005)
    expect desk.transfer(eyri, 1004, 1005).stance == :agreed

    pass_deadline()
    colleague = desk.representative("dora", "Drangur ehf.")
    desk.answer(colleague, 1004, 1005, stance: :disputed, reasons: "never paid")
    for reader in [drangur, desk.office] {
      seen = desk.transfer(reader, 1004, 1005)
      expect seen.answer?.text == "never paid" and seen.answer?.by == "dora"
    }

    buyers_view = desk.transfer(eyri, 1004, 1005)
    expect buyers_view.stance == :disputed and buyers_view.answer is none

    desk.close(:withdrawn)
    expect desk.answer(drangur, 1004, 1005) fails e
      and e.message == "The office has withdrawn this list."
  })
}

test "nobody else answers for the seller, and one owner's vessels need no answer" with scenarios {
  play(() => {
    Harbor { desk, bara, drangur, eyri, .. } = harbor()
    desk.lodge_transfer(eyri, 2, 1004, 1005)
    for other in [eyri, bara, desk.office] {
      seen = Seen.of(desk.transfer(each(drangur, eyri, desk.office), 1004, 1005))
      expect other.send(Server.transfers.answer(seen, :agreed, "Yes.")) fails e
        and e.message == "Only someone who acts for the seller can answer a transfer."
    }

    desk.lodge_transfer(drangur, 3, 1004, 1006)
    expect desk.transfer(drangur, 1004, 1006).wait_ends is none
    expect desk.answer(drangur, 1004, 1006) fails e and e.message.contains("needs no answer")
  })
}

test "a transfer that's lodged again has no answer and a new seven days, but an amended one doesn't"
    with scenarios {
  play(() => {
    Harbor { desk, drangur, eyri, .. } = harbor()
    desk.lodge_transfer(eyri, 12.5, 1004, 1005)
    late_copy =
      Server.transfers.answer(Seen.of(desk.transfer(drangur, 1004, 1005)), :agreed, "Yes.")
    desk.answer(drangur, 1004, 1005)
    answered = desk.transfer(drangur, 1004, 1005)
    move_clock(1h)
    _ = eyri.send(
      Server.transfers.amend(desk.id, 1005, 1004, Edit.of("contract 17", "contract 18"))
    )
    expect desk.transfer(drangur, 1004, 1005) == answered

    expect stored_rows("answers").size == 1
    desk.withdraw_transfer(eyri, 1004, 1005)
    expect stored_rows("answers").is_empty()
    expect drangur.send(late_copy) fails e and e.message == "That objection has been withdrawn."
    desk.lodge_transfer(eyri, 2, 1004, 1005)
    expect drangur.send(late_copy) fails e and e.message.contains("changed since you saw it")

    again = desk.transfer(desk.office, 1004, 1005)
    lodged_at = again.grounds?.at else panic("the office reads it")
    expect again.stance is none and again.answer is none and again.wait_ends == lodged_at + 168h
    expect answered.wait_ends is some(earlier) and lodged_at + 168h >= earlier + 1h
  })
}

test "when two of the seller's people answer at once, one is told of the other" with scenarios {
  play(() => {
    Harbor { desk, drangur, eyri, .. } = harbor()
    desk.lodge_transfer(eyri, 2, 1004, 1005)
    colleagues = [drangur, desk.representative("dora", "Drangur ehf.")]
    seen = Seen.of(desk.transfer(drangur, 1004, 1005))
    replies = tasks.map_index(
      2,
      i => colleagues[i].post_call(Server.transfers.answer(seen, Stance.all[i], "So we say.")),
    )
    refused = replies.find_where(reply => reply.contains("changed since you saw it"))
      else panic("both were saved")
    expect desk.transfer(eyri, 1004, 1005).stance == Stance.all[1 - refused]
  })
}

// ## Through the page

fn fill_in(tab: BrowserTab, buyer: Str, search: Str, seller: Str, amount: Str) {
  tab.click("Lodge a transfer")
  tab.type("Your vessel, which bought", buyer)
  tab.type("The vessel that sold", search)
  tab.click(css("[role=option]", text: seller))
  tab.type("The amount of share", amount)
}

test "a buyer tries a transfer, lodges it once though the reply is lost, amends it and withdraws it"
    with scenarios, test_tabs {
  play(() => {
    Harbor { desk, eyri, .. } = harbor()
    tab = eyri.open_tab("/lists/{desk.id}")
    fill_in(tab, "Elding (1005)", "drangur", "Dögg (1004), Drangur ehf.", "12.5000001")
    expect tab.is_visible("That's more than the seller's recorded share.")
    tab.type("Your grounds", "contract 17")
    tab.click("Lodge transfer")
    expect tab.screen().split_text("That's more than").list().size == 3  // The server says so too.
    tab.type("The amount of share", "0")
    tab.click("Lodge transfer")
    expect tab.is_visible("Enter an amount above 0, and up to 1,000,000.")

    tab.type("The amount of share", "2")
    expect tab.texts(css(".estimate dt")) == ["Elding", "Your total"]
    expect tab.texts(css(".estimate dd")) == List.filled(2, "13,000 → 15,600 kg (+2,600)")
    tab.set_network(:lost_reply(1))
    tab.click("Lodge transfer")
    expect test_tabs.becomes_true(20s, () => tab.count(css("dialog")) == 0)
    expect tab.texts(css(".transfer h3")) == ["Elding: a transfer of 2 from Dögg"]
    expect tab.has_text(css(".hearing"), "it can't be upheld before Mar 8, 2027, 9:00")

    tab.click("Amend the transfer from Dögg to Elding")
    tab.type("Your grounds", "contract 18")
    tab.click("Save")
    expect tab.texts(css(".transfer blockquote")) == ["contract 18"]

    pass_deadline()
    tab.reload()
    expect not tab.is_visible("Lodge a transfer") and not tab.is_visible("Amend")
    tab.click("Withdraw the transfer from Dögg to Elding")
    tab.click(css("dialog button", text: "Withdraw"))
    expect not tab.is_visible("Your transfers") and desk.transfers(desk.office).is_empty()
  })
}

test "a transfer between one owner's vessels shows both of them, and no wait"
    with scenarios, test_tabs {
  play(() => {
    Harbor { desk, drangur, .. } = harbor()
    tab = drangur.open_tab("/lists/{desk.id}")
    fill_in(tab, "Dagur (1006)", "1004", "Dögg (1004), Drangur ehf.", "3")
    expect tab.texts(css(".estimate dd"))
      == ["16,250 → 12,350 kg (−3,900)", "3,250 → 7,150 kg (+3,900)", "19,500 → 19,500 kg (0)"]
    tab.type("Your grounds", "It was moved in May.")
    tab.click("Lodge transfer")
    expect tab.is_visible("Both vessels have one owner, so there's no answer to wait for.")
    expect not tab.is_visible("Answer the transfer from Dögg to Dagur")
  })
}

test "a seller sees what a transfer alone would cost them, and changes their answer"
    with scenarios, test_tabs {
  play(() => {
    Harbor { desk, drangur, eyri, .. } = harbor()
    desk.lodge_transfer(eyri, 2, 1004, 1005)
    desk.lodge(drangur, 1004, 1)
    desk.decide(1004, :upheld)
    pass_deadline()
    tab = drangur.open_tab("/")
    expect tab.texts(css("dd.warning")) == ["1"]
    tab.click("Cod 2027/28")
    expect tab.texts(css(".sides dd")) == ["Dögg (1004), Drangur ehf.", "Elding (1005), Eyri ehf."]
    expect tab.texts(css(".estimate dd"))
      == ["16,250 → 13,650 kg (−2,600)", "19,500 → 16,900 kg (−2,600)"]
    expect tab.has_text(css(".hearing"), "it can't be upheld before Mar 8, 2027, 9:00")

    tab.click("Answer the transfer from Dögg to Elding")
    tab.type("Your reasons", "never paid")
    tab.click("Dispute")
    expect tab.texts(css(".hearing h4")) == ["The seller disputes it"]
    tab.click("Answer the transfer from Dögg to Elding")
    expect tab.value("Your reasons") == "never paid"
    tab.type("Your reasons", "It has now been paid.")
    tab.click("Agree")
    expect tab.texts(css(".transfer blockquote")) == ["It has now been paid."]
    expect eyri.open_tab("/lists/{desk.id}").texts(css(".hearing > *")) == ["The seller agrees"]
  })
}

test "someone who acts for both owners sees each side's texts under that owner"
    with scenarios, test_tabs {
  play(() => {
    Harbor { desk, eyri, .. } = harbor()
    desk.appoint("eva", "Drangur ehf.")
    desk.lodge_transfer(eyri, 2, 1004, 1005)
    desk.answer(eyri, 1004, 1005, reasons: "never paid")
    desk.decide_transfer(1004, 1005, :upheld)
    tab = eyri.open_tab("/lists/{desk.id}")
    expect tab.texts(css("[aria-label='Eyri ehf.'] blockquote")) == ["contract 17", "no signature"]
    expect tab.texts(css("[aria-label='Drangur ehf.'] blockquote"))
      == ["never paid", "bank record accepted"]
  })
}

test "an owner's transfers come ten to a page" with scenarios, test_tabs {
  play(() => {
    Harbor { desk, alda, bara, drangur, .. } = harbor()
    for buyer in [1004, 1006] {
      for seller in [1001, 1002, 1003, 1005] { desk.lodge_transfer(drangur, 1, seller, buyer) }
    }

    for seller in [1004, 1006] { desk.lodge_transfer(alda, 1, seller, 1001) }
    desk.lodge_transfer(bara, 1, 1004, 1002)
    tab = drangur.open_tab("/lists/{desk.id}")
    expect tab.count(css(".transfer")) == 10
    tab.click(css("nav button", text: "2"))
    expect tab.texts(css(".transfer h3")) == ["Dagur: a transfer of 1 from Elding"]
    tab.click("Withdraw the transfer from Elding to Dagur")
    tab.click(css("dialog button", text: "Withdraw"))
    expect tab.count(css(".transfer")) == 10
  })
}
