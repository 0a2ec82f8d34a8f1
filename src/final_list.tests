import calls { Seen }
import tasks
import test_tabs { css }
import server/scenarios { power_loss, start }
import ./account { joined, signed_in }
import ./deciding
import ./helpers { Desk, march, pass_deadline, published, rows }
import ./main { play }
import ./publishing
import ./objections

// Three objections that would leave 80 points and nobody at the cap, and a fourth to reject.
fn contested() -> Desk {
  desk = published()
  (ann, dan) = (desk.representative("ann", "Alda hf."), desk.representative("dan", "Drangur ehf."))
  desk.lodge(ann, 1001, 4)
  desk.lodge(dan, 1004, 8.5)
  desk.lodge(desk.representative("eva", "Eyri ehf."), 1005, 20)
  desk.lodge(dan, 1006, 99)
  desk.decide(1006, :rejected)
  desk
}

fn finished(order: [Int]) -> Desk {
  desk = contested()
  for number in order { desk.decide(number, :upheld) }
  desk.finish()
  desk
}

test "the final list is the same whatever order the objections were upheld in" with scenarios {
  order = each(
    [1001, 1004, 1005],
    [1001, 1005, 1004],
    [1004, 1001, 1005],
    [1004, 1005, 1001],
    [1005, 1001, 1004],
    [1005, 1004, 1001],
  )
  play(() => {
    desk = finished(order)
    power_loss()
    start([])
    expect desk.kilograms() == [5_000, 31_250, 25_000, 10_625, 25_000, 3_125]
  })
}

test "the final list waits for the deadline, and for every decision" with scenarios, test_tabs {
  play(() => {
    desk = contested()
    expect desk.publish_final() fails e and e.message.starts_with("Owners may still object")
    pass_deadline()
    desk.decide(1001, :upheld)
    expect desk.publish_final() fails e
      and e.message == "The objection about vessel 1004 is still waiting for a decision."

    tab = desk.office.open_tab("/lists/{desk.id}")
    tab.click("Publish final list")
    expect tab.is_visible("2 objections are still waiting for a decision.")
      and tab.is_disabled("Publish")
    for number in [1004, 1005] { desk.decide(number, :upheld) }
    tab.reload()
    tab.click("Publish final list")
    expect tab.is_visible(
      "3 of 4 objections upheld. 1 owner gains 12,000 kg. 3 owners lose 12,000 kg."
    )
    tab.click("Publish")
    expect tab.texts(css(".progress span"))
      == ["Published Mar 1, 2027", "All decided", "Published Mar 2, 2027"]
    expect not tab.is_visible("Extend deadline")
  })
}

test "a final list isn't published if a colleague has reversed a decision since" with scenarios {
  play(() => {
    desk = contested()
    for number in [1001, 1004, 1005] { desk.decide(number, :rejected) }
    pass_deadline()
    previewed = desk.closing()
    desk.reopen(1006)
    desk.decide(1006, :upheld)
    expect desk.office.send(Server.publishing.final(previewed)) fails e
      and e.message.contains("changed since you saw it")
  })
}

test "of a reopening and a publication at the same time, exactly one goes through" with scenarios {
  play(() => {
    desk = contested()
    for number in [1001, 1004, 1005] { desk.decide(number, :upheld) }
    pass_deadline()
    (closing, seen) = (desk.closing(), Seen.of(desk.correction(1001)))
    (publishing_reply, reopening_reply) = tasks.all(
      () => desk.office.post_call(Server.publishing.final(closing)),
      () => desk.office.post_call(Server.deciding.reopen(seen)),
    )
    is_final = desk.sheet().stage is :final
    expect (publishing_reply.status() < 300, reopening_reply.status() < 300)
      == (is_final, not is_final)
    expect (desk.correction(1001).ruling is not none) == is_final
  })
}

test "once a list is final, nothing on it can be reopened" with scenarios {
  play(() => {
    desk = finished([1001, 1004, 1005])
    bo = desk.representative("bo", "Bára ehf.")
    replies = [
      desk.office.post_call(Server.deciding.reopen(Seen.of(desk.correction(1001)))),
      desk.office.post_call(Server.publishing.extend_deadline(desk.id, march(9))),
      desk.office.post_call(Server.publishing.final(desk.closing())),
      bo.post_call(Server.objections.lodge(desk.id, 1002, helpers.plea(30))),
    ]
    for reply in replies { expect reply.contains("The final list has been published") }
    expect bo.send(Server.objections.all(desk.id)).is_empty()
  })
}

test "an owner who never objected sees how their figures moved, and why" with scenarios, test_tabs {
  play(() => {
    desk = finished([1005, 1001, 1004])
    tab = desk.representative("bo", "Bára ehf.").open_tab("/")
    expect tab.texts(css(".own dd")) == ["31,250 kg"]
    tab.click("Cod 2027/28")
    expect tab.texts(css(".headline hgroup > *")) == [
      "Bára ehf.",
      "31,250 kg",
      "Down 1,250 kg from the provisional 32,500 kg. You are 3,750 kg under the cap.",
    ]
    expect rows(tab, "Your vessels") == ["Björg | 25 | 32,500 | 31,250 | −1,250"]

    // Alone, these would give Bára 25/74 of the catch, the cap, and 25/60 of 65,000 kg.
    expect rows(tab, "Corrected shares") == [
      "Ásdís | Alda hf. | 30.0 | 4.0 | +1,284",
      "Dögg | Drangur ehf. | 12.5 | 8.5 | +2,500",
      "Elding | Eyri ehf. | 10.0 | 20.0 | −5,417",
    ]
    expect tab.texts(css(".reckoning dd")) == ["+383 kg", "−1,250 kg"]
    expect not tab.screen().contains("A transfer was never recorded.")
  })
}

test "an owner who objected sees both of their decisions beside their figures"
    with scenarios, test_tabs {
  play(() => {
    desk = finished([1001, 1004, 1005])
    tab = signed_in("dan").open_tab("/lists/{desk.id}")
    expect rows(tab, "Your vessels")
      == ["Dögg | 12.5 → 8.5 | 16,250 | 10,625 | −5,625", "Dagur | 2.5 | 3,250 | 3,125 | −125"]
    expect tab.texts(css(".objection .badge")) == ["Upheld", "Rejected"]
  })
}

test "someone who acts for two owners chooses whose figures, account and objections to see"
    with scenarios, test_tabs {
  play(() => {
    desk = published()
    una = desk.representative("una", "Eyri ehf.")
    desk.appoint("una", "Drangur ehf.")
    desk.lodge(una, 1004, 15)
    desk.decide(1004, :upheld)
    desk.lodge_transfer(una, 1, 1002, 1005)
    desk.decide_transfer(1002, 1005, :rejected)
    desk.finish()

    tab = una.open_tab("/lists/{desk.id}")
    expect tab.texts(css(".headline h2")) == ["21,667 kg"]
    expect rows(tab, "Corrected shares") == ["Dögg | Drangur ehf. | 12.5 | 15.0 | +2,167"]
    expect tab.texts(css(".objection h3")) == ["Dögg: a share of 15, in place of 12.5"]

    tab.type("You act for 2 owners on this list", "Eyri ehf.")
    tab.click("Owners")
    tab.click("Your quota")
    tab.reload()
    expect tab.value("You act for 2 owners on this list") == desk.owner_id("Eyri ehf.")
    expect tab.texts(css(".headline h2")) == ["12,381 kg"]
    expect rows(tab, "Corrected shares") == ["Dögg | Drangur ehf. | 12.5 | 15.0 | −619"]
    expect tab.texts(css(".objection h3")) == ["Elding: a transfer of 1 from Björg"]

    // A colleague's link may name an owner whom this person doesn't act for.
    bos = desk.representative("bo", "Bára ehf.").open_tab(tab.address())
    expect bos.texts(css(".headline h2")) == ["30,952 kg"] and bos.count(css(".owner-choice")) == 0
  })
}

test "any member sees the corrected shares and their effect, but no rejected one"
    with scenarios, test_tabs {
  play(() => {
    desk = finished([1001, 1004, 1005])
    tab = joined("sam").open_tab("/lists/{desk.id}")
    expect rows(tab, "Corrected shares").map(row => Text(row.cut(' ').0))
      == ["Ásdís", "Dögg", "Elding"]
    expect rows(tab, "Changes") == [
      "Eyri ehf. | 13,000 | 25,000 | +12,000",
      "Drangur ehf. | 19,500 | 13,750 | −5,750",
      "Alda hf. leaves the cap | 35,000 | 30,000 | −5,000",
      "Bára ehf. | 32,500 | 31,250 | −1,250",
    ]
  })
}

test "with nothing upheld, the final list says that nothing moved" with scenarios, test_tabs {
  play(() => {
    desk = published()
    desk.finish()
    tab = desk.representative("ann", "Alda hf.").open_tab("/lists/{desk.id}")
    expect tab.is_visible(
      "The same as on the provisional list. Your shares would give you more, but the cap holds your total here."
    )
    expect tab.texts(css(".headline dl div > *"))[1..]
      == ["50,000 kg", "Over the cap, passed on", "−15,000 kg"]
    tab.click("What changed")
    expect tab.is_visible(
      "No share was corrected, so the final list is the same as the provisional one."
    )
  })
}

test "the office can still see what each objection did, but not reopen it"
    with scenarios, test_tabs {
  play(() => {
    desk = finished([1001, 1004, 1005])
    tab = desk.office.open_tab("/lists/{desk.id}/objections/1005")

    // Without it, Bára would be at the cap, and Eyri would have 10/45 of 65,000 kg.
    expect rows(tab, "Changes")[0] == "Eyri ehf. | 14,444 | 25,000 | +10,556"
    expect not tab.is_visible("Reopen")
  })
}
