import test_tabs { css }
import server/scenarios { TestClient, anonymous, checkpoint }
import ../share/fleet { Entry, Name }
import ../share/terms { Terms }
import ./account { joined, mailed_code, signed_in }
import ./helpers {
  Desk, cod, cod_fleet, draft_of, drafted, next_years_cod, pass_deadline, published, rows,
}
import ./main { play }
import ./people { invited }
import ./representatives
import ./vessels
import ./reset
import ./lists
import ./objections

test "the office names a member, invites a stranger, and takes one off again"
    with scenarios, test_tabs {
  play(() => {
    (desk, _, since) = (drafted(), joined("ann"), checkpoint())
    tab = desk.office.open_tab("/owners")
    tab.click("Manage Bára ehf.")
    for (name, email) in [("Not Ann's name", "ANN@example.com"), ("Bo", "bo@example.com")] {
      tab.type("Their name", name)
      tab.type("Their email", email)
      tab.click("Add representative")
    }

    expect tab.texts(css("dialog li small")) == ["ann@example.com", "bo@example.com, invited"]
    anonymous().send(Server.reset.set_password(mailed_code("bo", since), "a-password"))
    expect signed_in("bo").send(Server.account.my_name()) == "Bo"

    tab.click("Remove ann")
    tab.click("Remove")
    tab.click("Close")
    expect rows(tab, "Register of owners") == [
      "Alda hf. | Nobody yet | Manage",
      "Bára ehf. | Bo | Manage",
      "Drangur ehf. | Nobody yet | Manage",
      "Eyri ehf. | Nobody yet | Manage",
    ]
  })
}

test "nobody names themselves, and an officer can't be named" with scenarios {
  play(() => {
    (desk, ann, _) = (drafted(), joined("ann"), invited("olga", :officer))
    alda = desk.owner_id("Alda hf.")
    expect ann.send(Server.representatives.add(alda, "Ann", "ann@example.com")) fails e
      and e.kind is :forbidden
    expect desk.office.send(Server.representatives.add(alda, "Olga", "olga@example.com")) fails e
      and e.message == "Someone in the office can't act for an owner."
  })
}

test "a new name shows on drafts, but not on what was published" with scenarios, test_tabs {
  play(() => {
    desk = published()
    next = draft_of(desk.office, next_years_cod, [cod_fleet[0]])
    tab = desk.office.open_tab("/owners")
    tab.click("Manage Alda hf.")
    tab.type("Owner's name", "bára  ehf.")
    tab.click("Rename")
    expect tab.is_visible("Another owner already has that name.")
    tab.type("Owner's name", "Aldan hf.")
    tab.click("Rename")
    expect next.sheet().figures.holdings[0].owner.name == "Aldan hf."
    expect desk.sheet().figures.holdings[0].owner.name == "Alda hf."
  })
}

test "an objection names its owner as its list does" with scenarios, test_tabs {
  play(() => {
    desk = published()
    desk.lodge(desk.representative("bo", "Bára ehf."), 1002, 30)
    desk.rename("Bára ehf.", "Nes ehf.")
    tab = desk.office.open_tab("/lists/{desk.id}/objections/1002")
    expect tab.texts(css("h1")) == ["Objection from Bára ehf."]
    expect rows(tab, "Changes")[0].starts_with("Bára ehf.")
  })
}

test "new names change nothing that's sent about a published list" with scenarios {
  is_final = each(false, true)
  play(() => {
    desk = published()
    bo = desk.representative("bo", "Bára ehf.")
    desk.lodge(bo, 1002, 30)
    desk.decide(1002, :upheld)
    pass_deadline()
    if is_final { desk.publish_final() }
    before = [bo, desk.office].map(reader => all_about(desk, reader))
    for owner in desk.office.send(Server.owners.all()) {
      name = Name.of("New {owner.name}") else panic("that's short enough")
      desk.rename(owner.name, name)
    }

    expect [bo, desk.office].map(reader => all_about(desk, reader)) == before
  })
}

fn all_about(desk: Desk, reader: TestClient) -> List<Text> {
  [
    reader.post_call(Server.lists.all()).body,
    reader.post_call(Server.lists.one(desk.id)).body,
    reader.post_call(Server.objections.all(desk.id)).body,
  ]
}

test "an owner is only removed once they have no vessel" with scenarios, test_tabs {
  play(() => {
    desk = drafted()
    _ = desk.representative("ann", "Eyri ehf.")
    expect desk.office.send(Server.owners.remove(desk.owner_id("Eyri ehf."))) fails e
      and e.message == "Eyri ehf. has a vessel on a list, so they can't be removed."

    sold = Edit.of(cod_fleet[4], Entry { ..cod_fleet[4], owner: "Alda hf." })
    _ = desk.office.send(Server.vessels.change(desk.id, 1005, sold))
    tab = desk.office.open_tab("/owners")
    tab.click("Manage Eyri ehf.")
    tab.click("Remove from the register")
    expect rows(tab, "Register of owners").size == 3
  })
}

test "an owner whose name is pasted with a soft hyphen or a thin space still has one cap"
    with scenarios {
  owner: Name = each("Al\u{ad}da hf.", "Alda\u{202f}hf.", "Alda hf.\u{200b}")
  play(() => {
    desk = drafted()
    desk.office.send(Server.vessels.add(desk.id, Entry { ..cod_fleet[0], number: 1007, owner }))
    expect desk.sheet().figures.holdings.map(it => it.kg()) == [35_000, 32_500, 19_500, 13_000]
  })
}

test "no way of entering a name makes a twin of an owner or of a list" with scenarios {
  play(() => {
    desk = drafted()
    (office, twin) = (desk.office, Entry { ..cod_fleet[0], owner: "\u{200e}AL\u{ad}DA\u{2009}hf." })
    office.send(Server.vessels.add_all(desk.id, [Entry { ..twin, number: 1007 }]))
    _ = office.send(Server.vessels.change(desk.id, 1001, Edit.of(cod_fleet[0], twin)))
    expect office.send(Server.owners.names())
      == ["Alda hf.", "Bára ehf.", "Drangur ehf.", "Eyri ehf."]

    renaming = Server.owners.rename(desk.owner_id("Eyri ehf."), Edit.of("Eyri ehf.", twin.owner))
    expect office.send(renaming) fails e and e.message == "Another owner already has that name."
    expect office.send(Server.lists.create(Terms { ..cod, species: "Cod\u{200b}" })) fails e
      and e.message == "There's already a list for Cod 2027/28."
  })
}
