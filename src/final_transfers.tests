// What upheld transfers do to a final list.
import test_tabs { css, in_row }
import server/scenarios { power_loss, start }
import ../share/fleet { Transfer }
import ./helpers { Desk, Harbor, harbor, pass_deadline, rows, with_one_cap }
import ./main { play }
import ./publishing
import ./account

test "a transfer moves share between two vessels, and nobody else pays for it" with scenarios {
  play(() => {
    Harbor { desk, drangur, eyri, .. } = harbor()
    desk.lodge_transfer(eyri, 2, 1004, 1005)
    desk.answer(drangur, 1004, 1005)
    desk.decide_transfer(1004, 1005, :upheld)
    expect desk.kilograms() == with_one_cap and desk.sheet().transfers.is_empty()
    desk.finish()
    power_loss()
    start([])
    expect desk.shares() == [30, 25, 20, 10.5, 12, 2.5]
    expect desk.kilograms() == [21_000, 32_500, 14_000, 13_650, 15_600, 3_250]
    expect desk.sheet().transfers == [Transfer { buyer: 1005, seller: 1004, amount: 2 }]
  })
}

test "a seller who stays at the cap passes less to the others" with scenarios {
  play(() => {
    Harbor { desk, alda, eyri, .. } = harbor()
    desk.lodge_transfer(eyri, 5, 1001, 1005)
    desk.answer(alda, 1001, 1005)
    desk.decide_transfer(1001, 1005, :upheld)
    desk.finish()
    expect desk.kilograms() == [19_444, 29_546, 15_556, 14_773, 17_727, 2_954]
  })
}

test "a buyer who reaches the cap passes the excess to the others" with scenarios {
  play(() => {
    Harbor { desk, bara, eyri, .. } = harbor()
    desk.lodge_transfer(bara, 5, 1005, 1002)
    desk.answer(eyri, 1005, 1002)
    desk.decide_transfer(1005, 1002, :upheld)
    desk.finish()
    expect desk.kilograms() == [21_000, 35_000, 14_000, 18_750, 7_500, 3_750]
  })
}

// Drangur asks for 15 for Dögg, and moves 3 of that to its own Dagur. Eyri buys another 2.
fn entangled() -> Harbor {
  it = harbor()
  it.desk.lodge(it.drangur, 1004, 15)
  it.desk.lodge_transfer(it.drangur, 3, 1004, 1006)
  it.desk.lodge_transfer(it.eyri, 2, 1004, 1005)
  it.desk.answer(it.drangur, 1004, 1005)
  it
}

// Upholds the objections of those three, by the vessel that each was lodged for.
fn Desk.uphold_entangled(self, order: [Int]) {
  for number in order {
    if number == 1004 { @decide(1004, :upheld) } else { @decide_transfer(1004, number, :upheld) }
  }
}

test "a correction and two transfers give the same final list in any order" with scenarios {
  order = each(
    [1004, 1005, 1006],
    [1004, 1006, 1005],
    [1005, 1004, 1006],
    [1005, 1006, 1004],
    [1006, 1004, 1005],
    [1006, 1005, 1004],
  )
  play(() => {
    desk = entangled().desk
    desk.uphold_entangled(order)
    desk.finish()
    expect desk.shares() == [30, 25, 20, 10, 12, 5.5]
    expect desk.kilograms() == [21_000, 30_952, 14_000, 12_381, 14_857, 6_810]
  })
}

// Dagur has 2.5, and is found to have sold 3. The 0.5 that would make that up is rejected.
fn oversold(buyers: [Int] = [1005, 1002]) -> Harbor {
  it = harbor()
  it.desk.lodge_transfer(it.eyri, 2, 1006, 1005)
  it.desk.lodge_transfer(it.bara, 1, 1006, 1002)
  it.desk.lodge_transfer(it.drangur, 0.5, 1004, 1006)
  for buyer in buyers {
    it.desk.answer(it.drangur, 1006, buyer)
    it.desk.decide_transfer(1006, buyer, :upheld)
  }

  it.desk.decide_transfer(1004, 1006, :rejected)
  pass_deadline()
  it
}

const dagurs_clash = "Dagur (1006) would have a share of −0.5."

test "a final list that would have a negative share is refused until a decision is changed"
    with scenarios {
  (buyers, upholds_more) = (each([1005, 1002], [1002, 1005]), each(true, false))
  play(() => {
    desk = oversold(buyers: buyers).desk
    expect desk.publish_final() fails e and e.message == "{dagurs_clash} {fleet.clash_advice}"
    if upholds_more {
      desk.reopen_transfer(1004, 1006)
      desk.decide_transfer(1004, 1006, :upheld)
      desk.publish_final()
      expect desk.kilograms() == [21_000, 33_800, 14_000, 15_600, 15_600, 0]
    } else {
      desk.reopen_transfer(1006, 1002)
      desk.decide_transfer(1006, 1002, :rejected)
      desk.publish_final()
      expect desk.kilograms() == [21_000, 32_500, 14_000, 16_250, 15_600, 650]
    }
  })
}

test "corrections can clash with a transfer at both of its ends, and each vessel is named"
    with scenarios {
  play(() => {
    Harbor { desk, drangur, eyri, .. } = harbor()
    desk.lodge_transfer(eyri, 2, 1004, 1005)
    desk.answer(drangur, 1004, 1005)
    desk.decide_transfer(1004, 1005, :upheld)
    desk.lodge(drangur, 1004, 1)
    desk.lodge(eyri, 1005, 1_000_000)
    for number in [1004, 1005] { desk.decide(number, :upheld) }
    expect desk.finish() fails e
      and e.message.starts_with(
        "Dögg (1004) would have a share of −1. Elding (1005) would have a share of 1,000,002. "
      )
  })
}

// Eyri buys 2 from Drangur, and Drangur buys 2 from Eyri.
fn swapped() -> Harbor {
  it = harbor()
  it.desk.lodge_transfer(it.eyri, 2, 1004, 1005)
  it.desk.lodge_transfer(it.drangur, 2, 1005, 1004)
  it.desk.answer(it.drangur, 1004, 1005)
  it.desk.answer(it.eyri, 1005, 1004)
  it
}

test "transfers that cancel out still have to be the ones that the officer previewed"
    with scenarios {
  play(() => {
    desk = swapped().desk
    before_either = desk.closing()
    desk.decide_transfer(1004, 1005, :upheld)
    desk.decide_transfer(1005, 1004, :upheld)
    pass_deadline()
    expect desk.office.send(Server.publishing.final(before_either)) fails e
      and e.message.contains("changed since you saw it")
    desk.publish_final()
    expect desk.kilograms() == with_one_cap and desk.shares() == [30, 25, 20, 12.5, 10, 2.5]
  })
}

// ## Through the page

const checkbox = css("input[type=checkbox]")

test "the office's previews name a vessel that would go below 0, in place of figures"
    with scenarios, test_tabs {
  buyers = each([1005, 1002], [1002, 1005])
  play(() => {
    desk = oversold(buyers: buyers).desk
    tab = desk.office.open_tab("/lists/{desk.id}?tab=objections")
    expect tab.texts(css(".clashes li")) == [dagurs_clash] and rows(tab, "Changes").is_empty()
    tab.click("Publish final list")
    expect tab.texts(css("dialog .clashes li")) == [dagurs_clash] and tab.is_disabled("Publish")
    tab.click("Cancel")

    // The officer tries both ways out before taking either.
    tab.click(in_row("Dagur", checkbox))
    expect rows(tab, "Changes")[0] == "Drangur ehf. | 19,500 | 15,600 | −3,900"
    tab.click(in_row("Dagur", checkbox))
    tab.click("Leave out upheld objections that aren't ticked")
    tab.click(in_row("Elding", checkbox))
    expect tab.is_visible("1 owner gains 2,600 kg. 1 owner loses 2,600 kg.")

    tab.click("Review the transfer from Dagur to Björg")
    expect tab.has_text(css(".clashes"), "With it,")
      and tab.texts(css(".clashes li")) == [dagurs_clash]
    expect rows(tab, "Changes").is_empty() and tab.count(css(".estimate")) == 0

    tab.click("0.5 from Dögg (1004) to Dagur (1006)")
    expect tab.has_text(css(".clashes"), "Without it,")
    expect rows(tab, "Changes")[0] == "Drangur ehf. | 19,500 | 15,600 | −3,900"
    tab.click("Reopen")
    tab.click("Take it back")
    tab.type("Your reasons, for Drangur ehf.", "It's in the register.")
    tab.click("Uphold")

    tab.click("Cod 2027/28")
    tab.click("Publish final list")
    expect tab.is_visible(
      "3 of 3 objections upheld. 2 owners gain 3,900 kg. 1 owner loses 3,900 kg."
    )
    tab.click("Publish")
    expect desk.kilograms() == [21_000, 33_800, 14_000, 15_600, 15_600, 0]
  })
}

test "owners aren't shown a clash" with scenarios, test_tabs {
  play(() => {
    Harbor { desk, bara, drangur, eyri, .. } = oversold()
    for member in [bara, drangur, eyri] {
      tab = member.open_tab("/lists/{desk.id}")
      expect tab.count(css(".transfer")) > 0 and not tab.screen().contains("would have a share")
      tab.visit("/lists/{desk.id}/transfers/1002/1006")
      expect not tab.screen().contains("would have a share")
      expect member.send(Server.publishing.final(desk.closing())) fails e
        and not e.message.contains("Dagur")
    }
  })
}

const eyris_purchase = "Dögg (1004), Drangur ehf. | Elding (1005), Eyri ehf. | 2"

test "a transfer is one row on the final list, and not two corrected shares"
    with scenarios, test_tabs {
  play(() => {
    Harbor { desk, bara, drangur, eyri, .. } = harbor()
    desk.lodge_transfer(eyri, 2, 1004, 1005)
    desk.answer(drangur, 1004, 1005)
    desk.decide_transfer(1004, 1005, :upheld)
    desk.finish()
    tab = bara.open_tab("/lists/{desk.id}")
    expect rows(tab, "Transfers") == ["{eyris_purchase} | 0"]
    expect rows(tab, "Corrected shares").is_empty() and tab.texts(css(".reckoning dd")) == ["0 kg"]
    tab.click("What changed")
    expect rows(tab, "Transfers") == [eyris_purchase] and rows(tab, "Corrected shares").is_empty()

    sellers = drangur.open_tab("/lists/{desk.id}")
    expect rows(sellers, "Your vessels")[0] == "Dögg | 12.5 → 10.5 | 16,250 | 13,650 | −2,600"
    expect sellers.texts(css(".estimate dd"))[1] == "19,500 → 16,900 kg (−2,600)"
  })
}

test "an owner sees what a correction and each transfer did, and what they did together"
    with scenarios, test_tabs {
  play(() => {
    Harbor { desk, eyri, .. } = entangled()
    expect desk.office.open_tab("/lists/{desk.id}/transfers/1005/1004").texts(css(".related a"))
      == ["A share of 15 for Dögg (1004)", "3 from Dögg (1004) to Dagur (1006)"]
    desk.uphold_entangled([1005, 1006, 1004])
    desk.finish()
    tab = eyri.open_tab("/lists/{desk.id}")
    expect rows(tab, "Corrected shares") == ["Dögg | Drangur ehf. | 12.5 | 15.0 | −619"]
    expect rows(tab, "Transfers") == [
      "{eyris_purchase} | +2,600",
      "Dögg (1004), Drangur ehf. | Dagur (1006), Drangur ehf. | 3 | 0",
    ]
    expect tab.texts(css(".reckoning dd")) == ["−124 kg", "+1,857 kg"]
  })
}

test "transfers that cancel out are still listed" with scenarios, test_tabs {
  play(() => {
    desk = swapped().desk
    desk.decide_transfer(1004, 1005, :upheld)
    desk.decide_transfer(1005, 1004, :upheld)
    desk.finish()
    tab = account.joined("sam").open_tab("/lists/{desk.id}")
    expect rows(tab, "Transfers")
      == ["Elding (1005), Eyri ehf. | Dögg (1004), Drangur ehf. | 2", eyris_purchase]
    expect tab.is_visible("No owner's total changes.")
  })
}

test "a correction that a transfer undoes is still listed" with scenarios, test_tabs {
  play(() => {
    Harbor { desk, bara, drangur, eyri, .. } = harbor()
    desk.lodge(drangur, 1004, 14.5)
    desk.lodge_transfer(eyri, 2, 1004, 1005)
    desk.answer(drangur, 1004, 1005)
    desk.uphold_entangled([1004, 1005])
    desk.finish()
    tab = bara.open_tab("/lists/{desk.id}?tab=changes")
    expect rows(tab, "Corrected shares") == ["Dögg | Drangur ehf. | 12.5 | 14.5"]
  })
}
