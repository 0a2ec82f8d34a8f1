// The example in README.md, step by step.
import test_tabs { BrowserTab, css, open_tab, wait }
import server/scenarios { checkpoint }
import ./account { mailed_code, sign_in_by_form, signed_in }
import ./helpers { rows }
import ./main { play }

const sample_fleet: [u8] = embed "../sample_fleet.csv"

// Returns the office's tab, which is left on the draft's table of owners.
fn import_sample() -> BrowserTab {
  tab = signed_in("admin").open_tab("/")
  tab.click("New list")
  tab.type("Species", "Cod")
  tab.type("Allowed catch (kg)", "200000000")
  tab.type("Cap on one owner (%)", "12")
  tab.click("Create draft")
  tab.click("Import")
  tab.add_file("sample_fleet.csv", "text/csv", sample_fleet)
  tab.type(css("input[type=file]"), "sample_fleet.csv")
  tab.click("Add 22 vessels")
  tab.click(css("[role=tab]", text: "Owners"))
  tab
}

test "the sample fleet has three owners at the cap, and nothing left over"
    with scenarios, test_tabs {
  play(() => {
    tab = import_sample()
    expect tab.is_visible("22 vessels, 15 owners") and tab.is_visible("Nothing is left over")
    totals = rows(tab, "Owners").map(row => {
      cells = row.split_text(" | ").list()
      "{cells[0]}: {cells[cells.size - 1]}"
    })

    expect totals[..4] == [
      "Norðurhöfn hf. At the cap: 24,000,000",
      "Ægisgarður hf. At the cap: 24,000,000",
      "Suðurnesjafiskur ehf. At the cap: 24,000,000",
      "Austfjarðaútgerðin hf.: 21,162,326",
    ]
    expect totals.last() == "Æðarsker ehf.: 2,549,686"
  })
}

// Names Eva to act for Æðarsker. Returns her tab, once she has accepted and signed in.
fn invite_eva(office: BrowserTab) -> BrowserTab {
  (draft, since) = (office.address(), checkpoint())
  office.click(css("nav a", text: "Owners"))
  office.click("Manage Æðarsker ehf.")
  office.type("Their name", "Eva")
  office.type("Their email", "eva@example.com")
  office.click("Add representative")
  office.visit(draft)

  eva = open_tab("/reset#{mailed_code("eva", since)}", browser: "private")
  eva.type("Password", "a-password")
  eva.click("Set password")
  eva.click("Sign in with it")
  sign_in_by_form(eva, "eva", "a-password")
  eva
}

test "one objection takes the sample fleet to the final figures in README.md"
    with scenarios, test_tabs {
  play(() => {
    office = import_sample()
    eva = invite_eva(office)
    office.click("Publish provisional list")
    office.type("Owners may object until", "2027-03-01T09:05")
    office.click("Publish")

    eva.reload()
    eva.click("Cod 2027/28")
    eva.click("Object about Æður MB")
    eva.type("The share that it should have", "2")
    eva.type("Your grounds", "The register is wrong.")
    eva.click("Lodge objection")

    office.click(css("[role=tab]", showing: "Objections"))
    office.click("Review Æður MB")
    expect office.is_visible("1 owner gains 1,943,052 kg. 11 owners lose 1,943,052 kg.")
    office.type("Your reasons, for the owner", "So it is.")
    office.click("Uphold")

    office.click("Cod 2027/28")
    wait(5m)
    office.click("Publish final list")
    office.click("Publish")
    office.click("What changed")
    changes = rows(office, "Changes")
    expect changes[..2] == [
      "Æðarsker ehf. | 2,549,686 | 4,492,738 | +1,943,052",
      "Austfjarðaútgerðin hf. | 21,162,326 | 20,834,551 | −327,775",
    ]
    expect changes.count(it => it.ends_with("stays at the cap | 24,000,000 | 24,000,000 | 0")) == 3
    eva.reload()
    expect eva.has_text(css(".headline"), "Up 1,943,052 kg from the provisional 2,549,686 kg.")
  })
}
