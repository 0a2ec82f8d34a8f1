// Owners whose names differ only in punctuation or spaces may be one, who would have two caps.
import calls { Edit, Seen }
import tasks
import test_tabs { css }
import server/scenarios { becomes_true }
import ../share/fleet { Entry, Name }
import ./helpers {
  Desk, cod_fleet, draft_of, drafted, march, next_years_cod, published, with_one_cap, with_two_caps,
}
import ./main { play }
import ./old_data { play_before_role_rules }
import ./owners
import ./vessels
import ./publishing

fn put_under(desk: Desk, number: Int, owner: Name) {
  vessels = desk.sheet().figures.vessels()
  entry = vessels.first_where(it => it.number == number)?.entry() else panic("no such vessel")
  _ = desk.office.send(Server.vessels.change(desk.id, entry.number, Edit.of(entry, Entry {
    ..entry,
    owner,
  })))
}

test "a draft isn't published until owners who look alike are one owner" with scenarios {
  twin: Name = each("Alda hf", "Alda, hf.", "alda h.f.", "Aldahf.")
  play(() => {
    desk = drafted()
    put_under(desk, 1003, twin)
    expect desk.kilograms() == with_two_caps
    expect desk.publish() fails e
      and e.message
        == "“Alda hf.” and “{twin}” look alike. Put their vessels under one owner, or rename one so that the names differ."

    put_under(desk, 1003, "Alda hf.")
    desk.publish()
    expect desk.kilograms() == with_one_cap and desk.office.send(Server.owners.names()).has(twin)
  })
}

test "a draft's page names each set of owners who look alike, until it's mended"
    with scenarios, test_tabs {
  play(() => {
    desk = drafted()
    put_under(desk, 1003, "Alda hf")
    put_under(desk, 1005, "Drangur-ehf")
    put_under(desk, 1006, "Drangur, ehf.")
    tab = desk.office.open_tab("/lists/{desk.id}")
    alda = "“Alda hf.” and “Alda hf”"
    expect tab.texts(css(".look-alikes li"))
      == [alda, "“Drangur ehf.”, “Drangur-ehf” and “Drangur, ehf.”"]
    expect tab.has_text(css(".look-alikes"), "Put their vessels under one owner, or rename one")

    for number in [1005, 1006] { put_under(desk, number, "Drangur ehf.") }
    expect becomes_true(2s, () => tab.texts(css(".look-alikes li")) == [alda])
    expect tab.is_disabled("Publish provisional list")
    desk.rename("Alda hf", "Alda 2 hf")
    expect becomes_true(2s, () => tab.count(css(".look-alikes")) == 0)
    tab.click("Publish provisional list")
    tab.click("Publish")
    expect tab.has_text(css("body"), "has changed since")  // since it was mended from elsewhere
    tab.click("Publish")
    expect desk.sheet().stage is :provisional(_)
  })
}

test "a vessel with no share counts toward looking alike, but one on another draft doesn't"
    with scenarios {
  play(() => {
    desk = drafted()
    idle = Entry { ..cod_fleet[2], owner: "Alda hf", share: 0 }
    next = draft_of(desk.office, next_years_cod, [cod_fleet[0], idle])
    expect next.publish() fails e and e.message.contains("look alike")
    desk.publish()
  })
}

test "a new name that arrives as a list is published doesn't get onto it" with scenarios {
  first = each(0, 1)
  play(() => {
    desk = drafted()
    requests = [
      desk.office.new_call(
        Server.owners.rename(desk.owner_id("Eyri ehf."), Edit.of("Eyri ehf.", "Alda hf"))
      ),
      desk.office.new_call(Server.publishing.provisional(Seen.of(desk.sheet().version), march(2))),
    ]
    replies = tasks.map_index(2, i => requests[(first + i) % 2].send())
    expect replies.all(reply => reply.status() < 500)
    sheet = desk.sheet()
    expect (sheet.stage is :draft) == sheet.figures.holdings.any(it => it.owner.name == "Alda hf")
  })
}

test "owners who differ by a letter, an accent or a digit are published with a cap each"
    with scenarios {
  owner: Name = each("Alda ehf.", "Álda hf.", "Alda hf")
  play(() => {
    desk = drafted()
    put_under(desk, 1003, owner)
    if owner == "Alda hf" { desk.rename(owner, "Alda 2 hf") }
    expect desk.sheet().look_alikes.is_empty()
    desk.publish()
    expect desk.kilograms() == with_two_caps
  })
}

test "a published list becomes final though a new name makes two of its owners look alike"
    with scenarios {
  play(() => {
    desk = published()
    desk.rename("Eyri ehf.", "Alda hf")
    desk.finish()
    expect desk.kilograms() == with_one_cap
  })
}

test "a list that an earlier release published with owners who look alike becomes final"
    with scenarios {
  play_before_role_rules((desk, _) => {
    expect desk.sheet().look_alikes.is_empty()
    desk.finish()
    expect desk.kilograms() == with_two_caps
  })
}
