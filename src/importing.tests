// An import adds every vessel that it's given, or none.
import test_tabs { BrowserTab, css }
import server/scenarios
import ../share/fleet { Entry }
import ./account { signed_in }
import ./helpers { Desk, cod, draft_of }
import ./main { play }
import ./vessels { through_download }

// An empty draft, and its import dialog with these rows in it.
fn importing(text: Str) -> (Desk, BrowserTab) {
  desk = draft_of(signed_in("admin"), cod, [])
  tab = desk.office.open_tab("/lists/{desk.id}?tab=vessels")
  tab.click("Import")
  tab.type("Rows from a spreadsheet", text)
  (desk, tab)
}

// Returns the problems that the dialog gives, having seen that the rows can't be added.
fn refusal_of(text: Str) -> List<Text> {
  (desk, tab) = importing(text)
  expect tab.is_disabled(css("dialog button.primary")) and desk.kilograms().is_empty()
  tab.texts(css(".problems li"))
}

test "rows with ditto marks are refused, from the first that has one" with scenarios, test_tabs {
  (separator, ditto) = (each("\t", ",", ";"), each(`"`, `""""`))
  text = "1001,Ásdís,Alda hf.,30\n1002,Björg,{ditto},25\n1003,Arnar,{ditto},20"
  play(() => {
    problems = refusal_of(text.replace(",", separator))
    expect problems.map(it => Text(it.cut(':').0)) == ["Row 2", "Row 3"]
    expect problems.all(it => it.contains("ditto mark"))
  })
}

test "a name may have quotation marks or a separator in it" with scenarios, test_tabs {
  play(() => {
    (desk, tab) = importing(`7,"Bára ""ÍS""","Jón, synir",5`)
    tab.click("Add 1 vessel")
    expect desk.sheet().figures.vessels().map(it => it.entry())
      == [Entry { number: 7, name: `Bára "ÍS"`, owner: "Jón, synir", share: 5 }]
  })
}

test "a first row that's neither a vessel nor the headings is refused, with those given"
    with scenarios, test_tabs {
  first = each(
    ",Ásdís,Alda hf.,",
    "new,Ásdís,Alda hf.,pending",
    "Number,Owner,Vessel,Share",
    "Number,Vessel,Owner,Quota (kg),Share",
  )
  play(() => {
    [problem] = refusal_of("{first}\n1002,Björg,Bára ehf.,25") else panic("only row 1 is wrong")
    expect problem.starts_with("Row 1: ")
    expect problem.ends_with("“Number, Vessel, Owner, Share” or “Nr., Skip, Útgerð, Hlutdeild”.")
  })
}

test "vessels are added under either headings or none, and again from their download"
    with scenarios, test_tabs {
  (headings, separator) =
    each(("", ","), ("NUMBER, vessel, Owner, Share\n", ","), ("Nr.;Skip;Útgerð;Hlutdeild\n", ";"))
  vessels = "1001,Ásdís,Alda hf.,30\n1002,Björg,Bára ehf.,25\n1003,Arnar,Alda hf.,20"
  play(() => {
    (desk, tab) = importing("{headings}{vessels.replace(",", separator)}")
    tab.click("Add 3 vessels")
    for list in [desk, through_download(desk)] {
      expect list.kilograms() == [21_000, 35_000, 14_000]
      expect list.sheet().figures.unassigned == 30_000
    }
  })
}
