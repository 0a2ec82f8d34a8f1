// A correction and a transfer side by side: where the two read the same, and where they differ.
import calls { Seen }
import test_tabs { BrowserTab, css }
import server/scenarios { TestClient, checkpoint, wait }
import ./helpers { Desk, Harbor, harbor, news, pass_deadline, rows, skip_to }
import ./main { play }
import ./people { id_of }
import ./objections
import ./representatives

// Eva asks for a share of 20 for Eyri's Elding, and for 2 to be moved to it from Drangur's Dögg.
fn lodged() -> Harbor {
  it = harbor()
  it.desk.lodge(it.eyri, 1005, 20)
  it.desk.lodge_transfer(it.eyri, 2, 1004, 1005)
  it
}

fn reject_both(desk: Desk) {
  desk.decide(1005, :rejected)
  desk.decide_transfer(1004, 1005, :rejected)
}

fn open_reviews(desk: Desk, officer: TestClient) -> (BrowserTab, BrowserTab) {
  (
    officer.open_tab("/lists/{desk.id}/objections/1005"),
    officer.open_tab("/lists/{desk.id}/transfers/1005/1004"),
  )
}

// What the dialog says under its question, when Eva goes to withdraw each.
fn withdrawal_warnings(tab: BrowserTab) -> List<Text> {
  ["the objection about Elding", "the transfer from Dögg to Elding"].flat_map(name => {
    tab.click("Withdraw {name}")
    expect tab.is_visible("Withdraw {name}?")
    warnings = tab.texts(css("dialog p"))
    tab.click("Cancel")
    warnings
  })
}

test "an owner is told what withdrawing each would cost" with scenarios, test_tabs {
  play(() => {
    Harbor { desk, eyri, .. } = lodged()
    tab = eyri.open_tab("/lists/{desk.id}")
    expect withdrawal_warnings(tab)
      == ["Its text will be deleted.", "Its text and any answer will be deleted."]
    pass_deadline()
    tab.reload()
    expect withdrawal_warnings(tab)
      == List.filled(2, "The deadline has passed, so you can't lodge it again.")
  })
}

test "the review of a withdrawn correction says so, and leads on to the transfer"
    with scenarios, test_tabs {
  play(() => {
    Harbor { desk, eyri, .. } = lodged()
    eyri.send(Server.objections.withdraw(Seen.of(eyri.send(Server.objections.all(desk.id))[0])))
    tab = desk.office.open_tab("/lists/{desk.id}/objections/1005")
    expect tab.is_visible(
      "There's no objection about this vessel. Its owner may have withdrawn it."
    )
    tab.click("Next waiting: the transfer from Dögg to Elding")
    expect tab.texts(css(".objection h3")) == ["Elding: a transfer of 2 from Dögg"]
  })
}

test "neither is reopened while it's waiting, or decided twice" with scenarios {
  play(() => {
    desk = lodged().desk
    waiting = "This objection is already waiting for a decision."
    expect desk.reopen(1005) fails e and e.message == waiting
    expect desk.reopen_transfer(1004, 1005) fails e and e.message == waiting

    reject_both(desk)
    decided = "This objection has already been decided."
    expect desk.decide(1005, :rejected) fails e and e.message == decided
    expect desk.decide_transfer(1004, 1005, :rejected) fails e and e.message == decided
  })
}

test "a reopening is shown on each card, and mailed to each owner who has a part in it"
    with scenarios, test_tabs {
  play(() => {
    Harbor { desk, drangur, eyri, .. } = lodged()
    reject_both(desk)
    wait(5s)
    skip_to(3, 10)
    since = checkpoint()
    desk.reopen(1005)
    desk.reopen_transfer(1004, 1005)
    wait(5s)

    note = "The office took back an earlier decision on Mar 3, 2027, 10:00 AM."
    expect eyri.open_tab("/lists/{desk.id}").texts(css(".objection .alert")) == [note, note]
    expect drangur.open_tab("/lists/{desk.id}").texts(css(".objection .alert")) == [note]

    of_correction = "The office has taken back its decision about Elding, and will decide again."
    of_transfer = "The office will decide the transfer from Dögg to Elding again. The seller may agree or dispute it. The office needn't wait for that after 2027-03-10 at 10:00, Icelandic time."
    expect news(since, "eva") == [of_correction, of_transfer]
    expect news(since, "dan") == [of_transfer]
  })
}

test "an officer who lodged them is offered no form for either, and no Reopen"
    with scenarios, test_tabs {
  play(() => {
    Harbor { desk, eyri, .. } = lodged()
    eva_id = id_of(desk.office, "eva")
    desk.office.send(Server.representatives.remove(desk.owner_id("Eyri ehf."), eva_id))
    desk.office.send(Server.people.set_role(eva_id, :officer))

    (correction, transfer) = open_reviews(desk, eyri)
    expect correction.is_visible("You have acted for this owner, so another officer has to decide.")
    expect transfer.is_visible(
      "You have acted for the buyer or the seller, so another officer has to decide."
    )
    for tab in [correction, transfer] { expect tab.count(css("form")) == 0 }

    reject_both(desk)
    for (officer, may_reopen) in [(eyri, false), (desk.office, true)] {
      reviews = open_reviews(desk, officer)
      for tab in [reviews.0, reviews.1] {
        expect tab.is_visible("Rejected") and tab.is_visible("Reopen") == may_reopen
      }
    }
  })
}

test "on a final list, a transfer's review counts the correction, but the seller's card doesn't"
    with scenarios, test_tabs {
  play(() => {
    Harbor { desk, drangur, .. } = lodged()
    desk.answer(drangur, 1004, 1005)
    desk.decide(1005, :upheld)
    desk.decide_transfer(1004, 1005, :upheld)
    desk.finish()
    expect desk.kilograms() == [21_000, 27_084, 14_000, 11_375, 23_833, 2_708]

    review = desk.office.open_tab("/lists/{desk.id}/transfers/1005/1004")
    expect rows(review, "Changes").has("Drangur ehf. | 16,250 | 14,083 | −2,167")
    expect drangur.open_tab("/lists/{desk.id}").texts(css(".transfer .estimate dd"))
      == ["16,250 → 13,650 kg (−2,600)", "19,500 → 16,900 kg (−2,600)"]
  })
}
