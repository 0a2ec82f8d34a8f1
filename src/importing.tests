// An import adds every vessel that it's given, or none.
import test_tabs { BrowserTab, css }
import server/scenarios
import ../share/fleet { Entry }
import ./account { signed_in }
import ./helpers { Desk, cod }
import ./main { play }
import ./lists

// An empty draft, and its import dialog with these rows in it.
fn importing(text: Str) -> (Desk, BrowserTab) {
  office = signed_in("admin")
  desk = Desk { office, id: office.send(Server.lists.create(cod)) }
  tab = office.open_tab("/lists/{desk.id}?tab=vessels")
  tab.click("Import")
  tab.type("Rows from a spreadsheet", text)
  (desk, tab)
}

// Returns the problems that the dialog gives, having seen that the rows can't be added.
fn refusal_of(text: Str) -> List<Text> {
  (desk, tab) = importing(text)
  expect tab.is_disabled(css("dialog button.primary")) and desk.kilograms().is_empty()
  tab.texts(css(".problems li"))
}

test "rows with ditto marks are refused, from the first that has one" with scenarios, test_tabs {
  (separator, ditto) = (each("\t", ",", ";"), each(`"`, `""""`))
  text = "1001,Ásdís,Alda hf.,30\n1002,Björg,{ditto},25\n1003,Arnar,{ditto},20"
  play(() => {
    problems = refusal_of(text.replace(",", separator))
    expect problems.map(it => Text(it.cut(':').0)) == ["Row 2", "Row 3"]
    expect problems.all(it => it.contains("ditto mark"))
  })
}

test "a name may have quotation marks or a separator in it" with scenarios, test_tabs {
  play(() => {
    (desk, tab) = importing(`7,"Bára ""ÍS""","Jón, synir",5`)
    tab.click("Add 1 vessel")
    expect desk.sheet().figures.vessels().map(it => it.entry())
      == [Entry { number: 7, name: `Bára "ÍS"`, owner: "Jón, synir", share: 5 }]
  })
}
