// The example in README.md.
import test_tabs { BrowserTab, css }
import server/scenarios
import ./account { signed_in }
import ./helpers { rows }
import ./main { play }

const sample_fleet: [u8] = embed "../sample_fleet.csv"

// Returns the office's tab, which is left on the draft's table of owners.
fn import_sample() -> BrowserTab {
  tab = signed_in("admin").open_tab("/")
  tab.click("New list")
  tab.type("Species", "Cod")
  tab.type("Allowed catch (kg)", "200000000")
  tab.type("Cap on one owner (%)", "12")
  tab.click("Create draft")
  tab.click("Import")
  tab.add_file("sample_fleet.csv", "text/csv", sample_fleet)
  tab.type(css("input[type=file]"), "sample_fleet.csv")
  tab.click("Add 22 vessels")
  tab.click(css("[role=tab]", text: "Owners"))
  tab
}

test "the sample fleet has three owners at the cap, and nothing left over"
    with scenarios, test_tabs {
  play(() => {
    tab = import_sample()
    expect tab.is_visible("22 vessels, 15 owners") and tab.is_visible("Nothing is left over")
    totals = rows(tab, "Owners").map(row => {
      cells = row.split_text(" | ").list()
      "{cells[0]}: {cells[cells.size - 1]}"
    })

    expect totals[..4] == [
      "Norðurhöfn hf. At the cap: 24,000,000",
      "Ægisgarður hf. At the cap: 24,000,000",
      "Suðurnesjafiskur ehf. At the cap: 24,000,000",
      "Austfjarðaútgerðin hf.: 21,162,326",
    ]
    expect totals.last() == "Æðarsker ehf.: 2,549,686"
  })
}
