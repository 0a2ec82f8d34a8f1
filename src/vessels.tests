import csv
import tasks
import test_tabs { BrowserTab, css }
import server/scenarios
import ../share/terms { Terms }
import ./helpers { cod, cod_fleet, draft_of, drafted, rows }
import ./main { play }
import ./people { invited }
import ./lists

test "a draft shows each vessel's quota, and the totals" with scenarios, test_tabs {
  play(() => {
    desk = drafted()
    tab = desk.office.open_tab("/lists/{desk.id}?tab=vessels")
    expect rows(tab, "Vessels") == [
      "Ásdís | 1001 | Alda hf. | 30.0 | 21,000",
      "Björg | 1002 | Bára ehf. | 25.0 | 32,500",
      "Arnar | 1003 | Alda hf. | 20.0 | 14,000",
      "Dögg | 1004 | Drangur ehf. | 12.5 | 16,250",
      "Elding | 1005 | Eyri ehf. | 10.0 | 13,000",
      "Dagur | 1006 | Drangur ehf. | 2.5 | 3,250",
    ]
    expect tab.texts(css(".totals .figure")) == ["100,000 kg", "100,000 kg", "0 kg", "35,000 kg"]
    expect tab.is_visible("6 vessels, 4 owners")
  })
}

fn fill_in(tab: BrowserTab, number: Str, name: Str, owner: Str, share: Str) {
  tab.type("Registration number", number)
  tab.type("Vessel name", name)
  tab.type("Owner", owner)
  tab.type("Recorded share", share)
}

test "an officer adds a vessel, corrects it and removes it" with scenarios, test_tabs {
  play(() => {
    desk = drafted()
    tab = desk.office.open_tab("/lists/{desk.id}?tab=vessels")
    tab.click("Add vessels")
    fill_in(tab, "1002", "Freyja", "Eyri hf.", "15")
    expect tab.is_visible("This is a new owner, who will have a cap of their own.")
    tab.click("Add")
    expect tab.is_visible("Björg already has number 1002 on this list.")
    fill_in(tab, "999", "Freyja", " eyri  EHF.", "15")
    tab.click("Add")
    expect tab.is_visible("Added Freyja.") and tab.value("Owner") == ""
    tab.click("Done")
    expect rows(tab, "Vessels")[0] == "Freyja | 999 | Eyri ehf. | 15.0 | 15,000"

    tab.click("Edit Freyja")
    fill_in(tab, "998", "Freyja", "Alda hf.", "50")
    tab.click("Save")
    expect desk.kilograms() == [17_500, 10_500, 32_500, 7_000, 16_250, 13_000, 3_250]

    tab.click("Edit Freyja")
    tab.click("Remove vessel")
    tab.click("Remove")
    expect rows(tab, "Vessels").size == 6
  })
}

test "what nobody can take is shown as unassignable" with scenarios, test_tabs {
  play(() => {
    desk = drafted()
    desk.set_cap(20)
    tab = desk.office.open_tab("/lists/{desk.id}")
    expect tab.texts(css(".totals .figure"))
      == ["100,000 kg", "80,000 kg", "20,000 kg", "20,000 kg"]
    expect tab.is_visible("Every shareholder is at the cap")
  })
}

test "an officer can't overwrite or discard what another has changed since" with scenarios {
  play(() => {
    (desk, (other, _)) = (drafted(), invited("olga", :officer))
    (sheet, entry) = (desk.sheet(), cod_fleet[0])
    _ = other.send(Server.vessels.change(desk.id, 1001, Edit.of(entry, Entry {
      ..entry,
      share: 31,
    })))

    late = Edit.of(entry, Entry { ..entry, name: "Ása" })
    expect desk.office.send(Server.vessels.change(desk.id, 1001, late)) fails _
    expect desk.office.send(
      Server.vessels.remove(desk.id, Seen.of(sheet.figures.vessels()[0]))
    ) fails e and e.message.contains("changed since you saw it")
    expect desk.office.send(Server.lists.discard(Seen.of(sheet.version))) fails e
      and e.message.contains("changed since you saw it")
    desk.office.send(Server.lists.discard(Seen.of(desk.sheet().version)))
    expect other.send(Server.vessels.add(desk.id, entry)) fails e and e.kind is :not_found
  })
}

test "two officers who enter the same new owner at once make one owner" with scenarios {
  play(() => {
    desk = drafted()
    officers = [desk.office, invited("olga", :officer).0]
    _ = tasks.map_index(2, i => {
      entry = Entry { number: 2000 + i, name: "Nýr", owner: "Nes ehf.", share: 1 }
      officers[i].send(Server.vessels.add(desk.id, entry))
    })

    expect desk.sheet().figures.holdings.map(holding => holding.quotas.size) == [2, 1, 2, 1, 2]
  })
}

test "a download has every vessel and the remainder, and no cell that runs as a formula"
    with scenarios, test_tabs {
  play(() => {
    desk = draft_of(drafted().office, Terms { ..cod, species: "Ling" }, [
      cod_fleet[2],
      Entry { ..cod_fleet[1], name: "=1+1" },
      cod_fleet[0],
    ])
    tab = desk.office.open_tab("/lists/{desk.id}?tab=vessels")
    tab.click("Download")
    file = copy tab.downloads()[0]
    expect file.name == "Ling 2027-28 draft.csv"
    expect csv.rows(file.text(), ',').map(row => row.join("|")) == [
      "Number|Vessel|Owner|Share|Quota (kg)",
      "1001|Ásdís|Alda hf.|30.0000000|21000",
      "1002|'=1+1|Bára ehf.|25.0000000|35000",
      "1003|Arnar|Alda hf.|20.0000000|14000",
      "|Unassignable|||30000",
    ]
  })
}
