// A long text isn't lost to one slip, in any dialog that has room for one.
import test_tabs { BrowserTab, css }
import server/scenarios
import ./helpers { drafted, published }
import ./main { play }

table LongText | button: Str                               | field: Str {
  lodging      | "Object about Arnar"                      | "Your grounds"
  amending     | "Amend the objection about Ásdís"         | "Your grounds"
  buying       | "Lodge a transfer"                        | "Your grounds"
  rewording    | "Amend the transfer from Björg to Ásdís"  | "Your grounds"
  answering    | "Answer the transfer from Arnar to Björg" | "Your reasons"
  importing    | "Import"                                  | "Rows from a spreadsheet"
  withdrawing  | "Withdraw list"                           | "The reason, which everyone can read"
}

fn LongText.screen(self) -> BrowserTab {
  desk = if self is :importing { drafted() } else { published() }
  if self is :importing | :withdrawing {
    return desk.office.open_tab("/lists/{desk.id}?tab=vessels")
  }

  ann = desk.representative("ann", "Alda hf.")
  desk.lodge(ann, 1001, 31)
  desk.lodge_transfer(ann, 1, 1002, 1001)
  desk.lodge_transfer(desk.representative("bo", "Bára ehf."), 1, 1003, 1002)
  ann.open_tab("/lists/{desk.id}")
}

test "Escape asks before it discards a long text" with scenarios, test_tabs {
  text = each(LongText.all)
  play(() => {
    tab = text.screen()
    tab.click(text.button)
    tab.press("escape")
    expect tab.count(css("dialog[open]")) == 0

    tab.click(text.button)
    tab.type(text.field, "A long story.")
    tab.press("escape")
    expect tab.is_visible("Discard what you've typed?")
    tab.click("Keep typing")
    expect tab.value(text.field) == "A long story."

    tab.press("escape")
    tab.click(css("dialog button", text: "Discard"))
    expect tab.count(css("dialog[open]")) == 0
  })
}

test "a click outside doesn't discard a long text" with scenarios, test_tabs {
  text = each(LongText.all)
  play(() => {
    tab = text.screen()
    tab.click(text.button)
    tab.type(text.field, "A long story.")
    tab.point_at(css("dialog"), -20.0, 20.0)
    tab.pointer_down()
    tab.pointer_up()
    expect tab.count(css("dialog[open]")) == 1 and tab.value(text.field) == "A long story."
  })
}
