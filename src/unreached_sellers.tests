// The office is warned of a seller who has nobody to read a transfer and answer it.
import test_tabs { BrowserTab, css, wait }
import server/scenarios { anonymous, checkpoint, last_as_reply }
import ./helpers { Desk, published, skip_to }
import ./main { play }
import ./people { id_of }
import ./representatives
import ./reset

// Names someone who has no account to act for Drangur. Returns the code in their invitation.
fn invite(desk: Desk, email: Str) -> Text {
  since = checkpoint()
  desk.office.send(Server.representatives.add(desk.owner_id("Drangur ehf."), "Dan", email))
  wait(20s)
  link = copy last_as_reply(since.outgoing_calls("MAIL {email}")).body.lines()[0]
  Text(link.cut('#').1 else panic("an invitation starts with its link"))
}

fn accept(code: Str) {
  anonymous().send(Server.reset.set_password(code, "a-password"))
}

fn open_review(desk: Desk) -> BrowserTab {
  desk.office.open_tab("/lists/{desk.id}/transfers/1005/1004")
}

// What an open review warns of, once it has heard of the latest changes.
fn warnings(review: BrowserTab) -> List<Text> {
  wait(5s)
  review.texts(css(".unrepresented"))
}

const never_accepted = "Nobody acts for Drangur ehf., so write to them about this, or name a representative. The invitation to dan@exmaple.com hasn't been accepted."

test "only the office is warned of an unaccepted invitation, and it may uphold after seven days"
    with scenarios, test_tabs {
  play(() => {
    desk = published()
    eyri = desk.representative("eva", "Eyri ehf.")
    _ = invite(desk, "dan@exmaple.com")
    desk.lodge_transfer(eyri, 12.5, 1004, 1005)
    review = open_review(desk)
    expect warnings(review) == [never_accepted]

    buyers = eyri.open_tab("/lists/{desk.id}")
    expect buyers.is_visible("The seller hasn't answered") and warnings(buyers).is_empty()
    buyers.visit("/lists/{desk.id}/transfers/1005/1004")
    expect warnings(buyers).is_empty() and not buyers.received_text().contains("exmaple")

    skip_to(8, 9)
    expect desk.decide_transfer(1004, 1005, :upheld) fails e
      and e.message.starts_with("The seller hasn't answered, so this can't be upheld until")
    skip_to(8, 10)
    review.reload()
    expect warnings(review) == [never_accepted]
    review.type("Your reasons, for Eyri ehf.", "The contract is signed.")
    review.type("Your reasons, for Drangur ehf.", "The contract is signed.")
    review.click("Uphold")
    expect review.is_visible("Upheld") and warnings(review) == [never_accepted]
    desk.publish_final()
    expect desk.kilograms() == [21_000, 32_500, 14_000, 0, 29_250, 3_250]
  })
}

test "the warning goes while one of the seller's representatives can sign in"
    with scenarios, test_tabs {
  play(() => {
    desk = published()
    code = invite(desk, "dan@exmaple.com")
    desk.lodge_transfer(desk.representative("eva", "Eyri ehf."), 12.5, 1004, 1005)
    review = open_review(desk)
    expect warnings(review) == [never_accepted]
    _ = desk.representative("dora", "Drangur ehf.")
    expect warnings(review).is_empty()
    desk.office.send(Server.people.set_disabled(id_of(desk.office, "dora"), true))
    expect warnings(review) == [never_accepted]
    accept(code)
    expect warnings(review).is_empty()
  })
}
