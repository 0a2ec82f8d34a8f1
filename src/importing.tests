// An import adds every vessel that it's given, or none.
import test_tabs { BrowserTab, css }
import server/scenarios
import ../share/fleet { Entry }
import ../share/terms { Terms }
import ./account { signed_in }
import ./helpers { Desk, cod, draft_of, drafted, next_years_cod, published }
import ./main { play }

fn open_import(desk: Desk) -> BrowserTab {
  tab = desk.office.open_tab("/lists/{desk.id}?tab=vessels")
  tab.click("Import")
  tab
}

// An empty draft, and its import dialog with these rows in it.
fn importing(text: Str) -> (Desk, BrowserTab) {
  desk = draft_of(signed_in("admin"), cod, [])
  tab = open_import(desk)
  tab.type("Rows from a spreadsheet", text)
  (desk, tab)
}

// Returns the problems that the dialog gives, having seen that the rows can't be added.
fn refusal_of(text: Str) -> List<Text> {
  (desk, tab) = importing(text)
  expect tab.is_disabled(css("dialog button.primary")) and desk.kilograms().is_empty()
  tab.texts(css(".problems li"))
}

// Imports a list's download, unchanged, into a new draft for the next year.
fn through_download(desk: Desk) -> Desk {
  tab = desk.office.open_tab("/lists/{desk.id}?tab=vessels")
  tab.click("Download")
  tab.add_file("list.csv", "text/csv", tab.downloads()[0].body)
  next = draft_of(desk.office, Terms { ..desk.sheet().terms, year: 2028 }, [])
  tab.visit("/lists/{next.id}?tab=vessels")
  tab.click("Import")
  tab.type(css("input[type=file]"), "list.csv")
  expect tab.texts(css(".problems li")) == []
  tab.click("Add {desk.kilograms().size.with_noun("vessel", "vessels")}")
  next
}

// ## From a spreadsheet

test "an officer pastes rows, and adds them once they can all be read" with scenarios, test_tabs {
  play(() => {
    desk = drafted()
    tab = open_import(desk)
    tab.type("Rows from a spreadsheet", "1;Fönix;alda HF.;1,5\n2;Gná;Nes ehf.;many")
    expect tab.has_text(css(".problems"), "Row 2: “many” isn't a share")
      and tab.is_disabled("Add 1 vessel")

    tab.type("Rows from a spreadsheet", "1;Fönix;alda HF.;1,5\n1002;Gná;Nes ehf.;15")
    expect tab.texts(css(".outline p")) == [
      "The shares add up to 16.5.",
      "New to the register, each with a cap of their own: Nes ehf.",
    ]
    tab.click("Add 2 vessels")
    expect tab.has_text(css("dialog"), "Björg already has number 1002 on this list.")
    expect desk.kilograms().size == 6

    tab.type("Rows from a spreadsheet", "1;Fönix;alda HF.;20\n2;Gná;Nes ehf.;15")
    tab.click("Add 2 vessels")
    expect desk.kilograms() == [10_000, 15_000, 15_000, 25_000, 10_000, 12_500, 10_000, 2_500]
  })
}

test "a CSV file from Excel is imported, and one that isn't UTF-8 is explained"
    with scenarios, test_tabs {
  play(() => {
    desk = drafted()
    tab = open_import(desk)
    tab.add_file("old.csv", "text/csv", concat(["7;B", [0xe1], "ra;Nes ehf.;1"]))
    tab.type(css("input[type=file]"), "old.csv")
    expect tab.has_text(css("body"), "Save it as CSV UTF-8")

    tab.add_file("new.csv", "text/csv", "\u{feff}7;Bára;Nes ehf.;1,5\r\n")
    tab.type(css("input[type=file]"), "new.csv")
    tab.click("Add 1 vessel")
    expect desk.sheet().figures.vessels()[0].entry()
      == Entry { number: 7, name: "Bára", owner: "Nes ehf.", share: 1.5 }
  })
}

test "rows with ditto marks are refused, from the first that has one" with scenarios, test_tabs {
  (separator, ditto) = (each("\t", ",", ";"), each(`"`, `""""`))
  text = "1001,Ásdís,Alda hf.,30\n1002,Björg,{ditto},25\n1003,Arnar,{ditto},20"
  play(() => {
    problems = refusal_of(text.replace(",", separator))
    expect problems.map(it => Text(it.cut(':').0)) == ["Row 2", "Row 3"]
    expect problems.all(it => it.contains("ditto mark"))
  })
}

test "a name may have quotation marks or a separator in it" with scenarios, test_tabs {
  play(() => {
    (desk, tab) = importing(`7,"Bára ""ÍS""","Jón, synir",5`)
    tab.click("Add 1 vessel")
    expect desk.sheet().figures.vessels().map(it => it.entry())
      == [Entry { number: 7, name: `Bára "ÍS"`, owner: "Jón, synir", share: 5 }]
  })
}

test "a first row that's neither a vessel nor the headings is refused, with those given"
    with scenarios, test_tabs {
  first = each(
    ",Ásdís,Alda hf.,",
    "new,Ásdís,Alda hf.,pending",
    "Number,Owner,Vessel,Share",
    "Number,Vessel,Owner,Quota (kg),Share",
  )
  play(() => {
    [problem] = refusal_of("{first}\n1002,Björg,Bára ehf.,25") else panic("only row 1 is wrong")
    expect problem.starts_with("Row 1: ")
    expect problem.ends_with("“Number, Vessel, Owner, Share” or “Nr., Skip, Útgerð, Hlutdeild”.")
  })
}

// ## From another list

test "next year's list starts from this year's vessels" with scenarios, test_tabs {
  play(() => {
    desk = drafted()
    next = draft_of(desk.office, next_years_cod, [])
    tab = open_import(next)
    tab.type("Start from another list", "Cod 2027/28")
    expect tab.is_visible("Every owner is already in the register.")
    tab.click("Add 6 vessels")
    expect next.sheet().figures == desk.sheet().figures
  })
}

test "an owner who has been renamed isn't entered twice by copying an older list"
    with scenarios, test_tabs {
  play(() => {
    desk = published()
    desk.rename("Alda hf.", "Aldan hf.")
    next = draft_of(desk.office, next_years_cod, [])
    tab = open_import(next)
    tab.type("Start from another list", "Cod 2027/28")
    expect tab.is_visible("Every owner is already in the register.")
  })
}

test "a download that has a remainder can be imported" with scenarios, test_tabs {
  play(() => {
    desk = drafted()
    desk.set_cap(20)
    for list in [desk, through_download(desk)] {
      expect list.kilograms() == [12_000, 20_000, 8_000, 16_667, 20_000, 3_333]
      expect list.sheet().figures.unassigned == 20_000
    }
  })
}

test "vessels are added under either headings or none, and again from their download"
    with scenarios, test_tabs {
  (headings, separator) =
    each(("", ","), ("NUMBER, vessel, Owner, Share\n", ","), ("Nr.;Skip;Útgerð;Hlutdeild\n", ";"))
  vessels = "1001,Ásdís,Alda hf.,30\n1002,Björg,Bára ehf.,25\n1003,Arnar,Alda hf.,20"
  play(() => {
    (desk, tab) = importing("{headings}{vessels.replace(",", separator)}")
    tab.click("Add 3 vessels")
    for list in [desk, through_download(desk)] {
      expect list.kilograms() == [21_000, 35_000, 14_000]
      expect list.sheet().figures.unassigned == 30_000
    }
  })
}
