import calls { Edit }
import test_tabs { css, wait }
import server/scenarios { becomes_true }
import ../share/fleet { Entry }
import ../share/terms { Terms }
import ./account { joined }
import ./helpers { cod, cod_fleet, drafted, march, pass_deadline, published, rows }
import ./main { play }
import ./vessels

test "an officer publishes a draft, and members can then read it" with scenarios, test_tabs {
  play(() => {
    desk = drafted()
    (office, ann) = (desk.office.open_tab("/lists/{desk.id}"), joined("ann").open_tab("/"))
    _ = desk.representative("bo", "Bára ehf.")
    office.click("Publish provisional list")
    expect office.has_text(css("dialog"), "Nobody can object for 3 owners on this list")
    expect office.has_text(css("dialog"), "This gives 100,000 kg to 6 vessels.")
    office.click("Publish")
    expect office.texts(css(".progress span")) == [
      "Published Mar 1, 2027",
      "Open until Mar 15, 2027, 11:59 PM",
      "Once every objection is decided",
    ]

    expect becomes_true(2s, () => ann.is_visible("Provisional"))
    ann.visit("/lists/{desk.id}?tab=vessels")
    expect rows(ann, "Vessels")[0] == "Ásdís | 1001 | Alda hf. | 30.0 | 21,000"
    for tab in [office, ann] {
      expect not tab.is_visible("Add vessels") and not tab.is_visible("Edit Ásdís")
    }

    expect not ann.is_visible("Extend deadline")
  })
}

test "a draft isn't published unread if it changed while the dialog was open"
    with scenarios, test_tabs {
  play(() => {
    desk = drafted()
    tab = desk.office.open_tab("/lists/{desk.id}")
    tab.click("Publish provisional list")
    entry = cod_fleet[0]
    _ = desk.office.send(Server.vessels.change(desk.id, 1001, Edit.of(entry, Entry {
      ..entry,
      share: 3,
    })))

    wait(2s)
    tab.click("Publish")
    expect tab.has_text(css("body"), "has changed since") and desk.sheet().stage is :draft
    tab.click("Publish")
    expect desk.sheet().stage is :provisional(_)
  })
}

test "the server refuses to publish a version that's out of date, or an empty list" with scenarios {
  play(() => {
    desk = drafted()
    stale = Seen.of(desk.sheet().version)
    desk.set_cap(36)
    expect desk.office.send(Server.publishing.provisional(stale, march(2))) fails e
      and e.message.contains("changed since you saw it")

    id = desk.office.send(Server.lists.create(Terms { ..cod, species: "Ling" }))
    empty = Seen.of(desk.office.send(Server.lists.one(id)).version)
    expect desk.office.send(Server.publishing.provisional(empty, march(2))) fails e
      and e.message.contains("nothing to publish")
  })
}

test "a deadline is in the future, but not far" with scenarios {
  play(() => {
    desk = drafted()
    seen = Seen.of(desk.sheet().version)
    expect desk.office.send(Server.publishing.provisional(seen, march(1) - 4h)) fails e
      and e.message == "That time has already passed."
    expect desk.office.send(Server.publishing.provisional(seen, march(1) + 24h * 90)) fails e
      and e.message == "Choose a time within the next 90 days."
  })
}

test "nothing on a published list can be changed" with scenarios {
  play(() => {
    desk = published()
    (office, id, sheet, entry) = (desk.office, desk.id, desk.sheet(), cod_fleet[0])
    replies = [
      office.post_call(Server.lists.change_terms(id, Edit.of(cod, Terms { ..cod, cap: 50 }))),
      office.post_call(Server.lists.discard(Seen.of(sheet.version))),
      office.post_call(Server.vessels.add(id, Entry { ..entry, number: 1 })),
      office.post_call(Server.vessels.add_all(id, [Entry { ..entry, number: 1 }])),
      office.post_call(Server.vessels.change(id, 1001, Edit.of(entry, Entry {
        ..entry,
        share: 1,
      }))),
      office.post_call(Server.vessels.remove(id, Seen.of(sheet.figures.vessels()[0]))),
      office.post_call(Server.publishing.provisional(Seen.of(sheet.version), march(3))),
    ]
    for reply in replies { expect reply.contains("This list has been published") }
  })
}

test "a deadline can be put off, even once it has passed, but not brought forward"
    with scenarios, test_tabs {
  play(() => {
    desk = published()
    tab = desk.office.open_tab("/lists/{desk.id}")
    tab.click("Extend deadline")
    tab.type("Owners may object until", "2027-03-02T11:59")
    tab.click("Extend")
    expect tab.is_visible("Owners have already been promised that long. Choose a later deadline.")

    pass_deadline()
    expect becomes_true(5s, () => tab.is_visible("Closed Mar 2, 2027, 12:00 PM"))
    tab.type("Owners may object until", "2027-03-05T16:00")
    tab.click("Extend")
    expect tab.is_visible("Open until Mar 5, 2027, 4:00 PM")
  })
}

test "a withdrawn list gives no quota, its objections lapse, and a new one can replace it"
    with scenarios, test_tabs {
  play(() => {
    desk = published()
    bo = desk.representative("bo", "Bára ehf.")
    desk.lodge(bo, 1002, 30)
    expect bo.send(Server.publishing.withdraw(desk.id, "I don't like it.")) fails e
      and e.kind is :forbidden
    office = desk.office.open_tab("/lists/{desk.id}")
    office.click("Withdraw list")
    office.type("The reason, which everyone can read", "A vessel was left out.")
    office.click("Withdraw for good")

    tab = bo.open_tab("/")
    expect tab.texts(css(".facts dd")) == ["100,000 kg", "35%"]
    tab.click("Cod 2027/28")
    expect tab.has_text(css(".alert"), "A vessel was left out.") and tab.is_visible("Lapsed")
    expect not tab.is_visible("Withdraw the objection about Björg")

    pass_deadline()
    withdrawn = "The office has withdrawn this list."
    expect desk.decide(1002, :upheld) fails e and e.message == withdrawn
    expect desk.publish_final() fails e and e.message == withdrawn
    _ = desk.office.send(Server.lists.create(cod))
  })
}
