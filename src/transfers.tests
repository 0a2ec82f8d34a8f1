import tasks
import server/scenarios { kill, start }
import ../share/fleet { Entry }
import ./account { signed_in }
import ./helpers { Desk, Harbor, cod, cod_fleet, harbor, pass_deadline }
import ./main { play }
import ./lists
import ./vessels

test "a transfer is seen by both sides and the office, but its text not by the seller"
    with scenarios {
  play(() => {
    Harbor { desk, alda, drangur, eyri, .. } = harbor()
    desk.lodge_transfer(eyri, 2, 1004, 1005)
    kill()
    start([])
    for reader in [eyri, desk.office] {
      seen = desk.transfer(reader, 1004, 1005)
      expect seen.amount == 2 and seen.grounds?.text == "contract 17" and seen.grounds?.by == "eva"
    }

    sellers_view = desk.transfer(drangur, 1004, 1005)
    expect sellers_view.amount == 2 and sellers_view.grounds is none
    expect desk.transfers(alda).is_empty()
  })
}

test "a transfer has to fit the seller's recorded share, and be the only one from that vessel"
    with scenarios {
  play(() => {
    Harbor { desk, eyri, .. } = harbor()
    expect desk.lodge_transfer(eyri, 12.5000001, 1004, 1005) fails e
      and e.message == "That's more than the seller's recorded share."
    expect desk.lodge_transfer(eyri, 1, 1005, 1005) fails e
      and e.message == "Choose two different vessels."
    expect desk.lodge_transfer(eyri, 1, 9999, 1005) fails e
      and e.message == "There's no vessel 9999 on this list."
    expect desk.lodge_transfer(eyri, 1, 1004, 1002) fails e and e.kind is :forbidden
    expect desk.transfers(desk.office).is_empty()

    desk.lodge_transfer(eyri, 12.5, 1004, 1005)
    desk.lodge_transfer(eyri, 1, 1006, 1005)
    desk.lodge(eyri, 1005, 11)
    expect desk.lodge_transfer(eyri, 1, 1004, 1005) fails e
      and e.message == "There's already a transfer from Dögg to Elding."
    expect desk.transfers(desk.office).map(it => it.amount) == [12.5, 1]
  })
}

test "an amount is above 0, and has up to seven decimals" with scenarios {
  (amount, is_taken) = each(("0", false), ("-1", false), ("0.00000011", false), ("0.0000001", true))
  play(() => {
    Harbor { desk, eyri, .. } = harbor()
    transfer = `{"buyer":1005,"seller":1004,"amount":` + amount + "}"
    body = "\{\"list_id\":\"{desk.id}\",\"transfer\":{transfer},\"grounds\":\"Why.\"}"
    expect eyri.post("/_calls/transfers/lodge", body).status() == if is_taken { 200 } else { 400 }
    expect desk.transfers(desk.office).is_empty() != is_taken
  })
}

test "a transfer can take the buyer's recorded share up to 1,000,000, and no further"
    with scenarios {
  play(() => {
    office = signed_in("admin")
    desk = Desk { office, id: office.send(Server.lists.create(cod)) }
    office.send(Server.vessels.add_all(desk.id, [
      Entry { ..cod_fleet[0], share: 999_998 },
      cod_fleet[1],
    ]))
    desk.publish()
    ann = desk.representative("ann", "Alda hf.")
    expect desk.lodge_transfer(ann, 2.0000001, 1002, 1001) fails e
      and e.message == "That would take the buyer's share over 1,000,000."
    desk.lodge_transfer(ann, 2, 1002, 1001)
  })
}

test "only the buyer amends or withdraws a transfer, and after the deadline only withdraws it"
    with scenarios {
  play(() => {
    Harbor { desk, bara, drangur, eyri, .. } = harbor()
    desk.lodge_transfer(eyri, 2, 1004, 1005)
    amending = Server.transfers.amend(desk.id, 1005, 1004, Edit.of("contract 17", "contract 18"))
    for other in [drangur, bara, desk.office] {
      expect other.send(amending) fails e and e.kind is :forbidden
      expect other.send(Server.transfers.withdraw(Seen.of(desk.transfer(eyri, 1004, 1005)))) fails e
        and e.kind is :forbidden
    }

    _ = eyri.send(amending)
    expect desk.transfer(desk.office, 1004, 1005).grounds?.text == "contract 18"
    pass_deadline()
    too_late = "The deadline for objections has passed."
    expect eyri.send(amending) fails e and e.message == too_late
    expect desk.lodge_transfer(eyri, 1, 1006, 1005) fails e and e.message == too_late
    desk.withdraw_transfer(eyri, 1004, 1005)
    expect desk.transfers(desk.office).is_empty()
  })
}

test "when two colleagues lodge a transfer at once, one is told of the other" with scenarios {
  play(() => {
    Harbor { desk, eyri, .. } = harbor()
    colleagues = [eyri, desk.representative("egil", "Eyri ehf.")]
    amounts: List<Amount> = [1, 2]
    replies = tasks.map_index(2, i => {
      transfer = Transfer { buyer: 1005, seller: 1004, amount: amounts[i] }
      colleagues[i].post_call(Server.transfers.lodge(desk.id, transfer, "We bought it."))
    })

    refused = replies.find_where(reply => reply.contains("already a transfer"))
      else panic("both were saved")
    expect desk.transfer(eyri, 1004, 1005).amount == amounts[1 - refused]
  })
}
