import test_tabs { css, open_tab }
import server/scenarios { anonymous, kill, start }
import ./account { join_by_form, joined, signed_in }
import ./helpers { cod, bar_style, drafted, rows }
import ./main { play }

test "a newcomer is told that nothing is published, and can sign out" with scenarios, test_tabs {
  play(() => {
    expect anonymous().send(Server.lists.all()) fails e and e.kind is :signed_out
    tab = open_tab("/")
    join_by_form(tab, "ann")
    expect tab.is_visible("No list has been published yet.")
    open_tab("/").click("Sign out")
    expect tab.is_visible("Sign in") and not tab.is_visible("Quota lists")
  })
}

test "an officer starts a draft, corrects its terms and discards it" with scenarios, test_tabs {
  play(() => {
    tab = signed_in("admin").open_tab("/")
    tab.click("New list")
    tab.type("Species", "Haddock")
    tab.type("Allowed catch (kg)", "78999")
    tab.type("Cap on one owner (%)", "120")
    tab.click("Create draft")
    expect tab.is_visible("Enter a percentage above 0, and up to 100.")
    tab.type("Cap on one owner (%)", "20")
    tab.click("Create draft")
    expect tab.texts(css("h1")) == ["Haddock 2027/28"]

    tab.click("Edit terms")
    tab.type("Cap on one owner (%)", "12.5")
    tab.click("Save")
    expect tab.texts(css(".totals .figure")) == ["78,999 kg", "0 kg", "78,999 kg", "9,874 kg"]

    tab.click("Discard")
    tab.click("Discard draft")
    expect tab.is_visible("There are no lists yet. Start one with a species and its allowed catch.")
  })
}

test "a species has one list a year, however it's spelled" with scenarios {
  play(() => {
    office = signed_in("admin")
    _ = office.send(Server.lists.create(cod))
    expect office.send(Server.lists.create(Terms { ..cod, species: " COD " })) fails e
      and e.message == "There's already a list for Cod 2027/28."
    next_year = Terms { ..cod, year: 2028 }
    id = office.send(Server.lists.create(next_year))
    expect office.send(Server.lists.change_terms(id, Edit.of(next_year, cod))) fails e
      and e.kind is :invalid
  })
}

test "only the office sees or changes a draft" with scenarios {
  play(() => {
    (office, ann) = (signed_in("admin"), joined("ann"))
    id = office.send(Server.lists.create(cod))
    expect ann.send(Server.lists.all()).is_empty()
    expect ann.send(Server.lists.one(id)) fails e and e.kind is :not_found
    expect ann.send(Server.lists.create(cod)) fails e and e.kind is :forbidden
  })
}

test "a list is made once, even if it's sent again after the server is killed" with scenarios {
  play(() => {
    office = signed_in("admin")
    same_call = office.with_header("idempotency-key", "k1")
    id = same_call.send(Server.lists.create(cod))
    kill()
    start([])
    expect same_call.send(Server.lists.create(cod)) == id
    expect office.send(Server.lists.all()).size == 1
  })
}

test "each owner's row shows what the cap took from them or passed to them"
    with scenarios, test_tabs {
  play(() => {
    desk = drafted()
    tab = desk.office.open_tab("/lists/{desk.id}")
    expect rows(tab, "Owners") == [
      "Alda hf. At the cap | 2 | 50 | 50,000 | −15,000 | 35,000",
      "Bára ehf. | 1 | 25 | 25,000 | +7,500 | 32,500",
      "Drangur ehf. | 2 | 15 | 15,000 | +4,500 | 19,500",
      "Eyri ehf. | 1 | 10 | 10,000 | +3,000 | 13,000",
    ]

    // The longest bar is Alda's 50,000 kg.
    expect bar_style(tab, 1, "kept") == "width: 70%;"
      and bar_style(tab, 1, "excess") == "width: 30%;"
    expect bar_style(tab, 2, "kept") == "width: 50%;"
      and bar_style(tab, 2, "received") == "width: 15%;"
    expect bar_style(tab, 2, "cap-line") == "left: 70%;"
  })
}
