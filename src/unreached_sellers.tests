// The office is warned of a seller who has nobody to read a transfer and answer it.
import test_tabs { BrowserTab, css, wait }
import server/scenarios { anonymous }
import ./helpers { Desk, drafted, published, skip_to }
import ./main { play }
import ./people { id_of }
import ./account { joined }
import ./representatives
import ./reset

fn accept(code: Str) {
  anonymous().send(Server.reset.set_password(code, "a-password"))
}

fn open_review(desk: Desk) -> BrowserTab {
  desk.office.open_tab("/lists/{desk.id}/transfers/1005/1004")
}

// What an open review warns of, once it has heard of the latest changes.
fn warnings(review: BrowserTab) -> List<Text> {
  wait(5s)
  review.texts(css(".unrepresented"))
}

const never_accepted = "Nobody acts for Drangur ehf., so write to them about this, or name a representative. The invitation to dan@exmaple.com hasn't been accepted."

test "a review says if nobody acts for the seller" with scenarios, test_tabs {
  play(() => {
    desk = published()
    desk.lodge_transfer(desk.representative("eva", "Eyri ehf."), 2, 1004, 1005)
    tab = open_review(desk)
    expect tab.has_text(css(".unrepresented"), "Nobody acts for Drangur ehf., so write to them")
    _ = desk.representative("dan", "Drangur ehf.")
    tab.reload()
    expect tab.count(css(".unrepresented")) == 0
    desk.office.send(Server.people.set_disabled(id_of(desk.office, "dan"), true))
    tab.reload()
    expect tab.count(css(".unrepresented")) == 1
  })
}

test "only the office is warned of an unaccepted invitation, and it may uphold after seven days"
    with scenarios, test_tabs {
  play(() => {
    desk = published()
    eyri = desk.representative("eva", "Eyri ehf.")
    _ = desk.invite("Dan", "dan@exmaple.com", "Drangur ehf.")
    desk.lodge_transfer(eyri, 12.5, 1004, 1005)
    review = open_review(desk)
    expect warnings(review) == [never_accepted]

    buyers = eyri.open_tab("/lists/{desk.id}")
    expect buyers.is_visible("The seller hasn't answered") and warnings(buyers).is_empty()
    buyers.visit("/lists/{desk.id}/transfers/1005/1004")
    expect warnings(buyers).is_empty() and not buyers.received_text().contains("exmaple")

    skip_to(8, 9)
    expect desk.decide_transfer(1004, 1005, :upheld) fails e
      and e.message.starts_with("The seller hasn't answered, so this can't be upheld until")
    skip_to(8, 10)
    review.reload()
    expect warnings(review) == [never_accepted]
    review.type("Your reasons, for Eyri ehf.", "The contract is signed.")
    review.type("Your reasons, for Drangur ehf.", "The contract is signed.")
    review.click("Uphold")
    expect review.is_visible("Upheld") and warnings(review) == [never_accepted]
    desk.publish_final()
    expect desk.kilograms() == [21_000, 32_500, 14_000, 0, 29_250, 3_250]
  })
}

test "the warning goes while one of the seller's representatives can sign in"
    with scenarios, test_tabs {
  play(() => {
    desk = published()
    code = desk.invite("Dan", "dan@exmaple.com", "Drangur ehf.")
    desk.lodge_transfer(desk.representative("eva", "Eyri ehf."), 12.5, 1004, 1005)
    review = open_review(desk)
    expect warnings(review) == [never_accepted]
    _ = desk.representative("dora", "Drangur ehf.")
    expect warnings(review).is_empty()
    desk.office.send(Server.people.set_disabled(id_of(desk.office, "dora"), true))
    expect warnings(review) == [never_accepted]
    accept(code)
    expect warnings(review).is_empty()
  })
}

test "an invited representative counts when a list is published, but not in a transfer's review"
    with scenarios, test_tabs {
  play(() => {
    desk = drafted()
    eyri = desk.representative("eva", "Eyri ehf.")
    _ = (desk.representative("ann", "Alda hf."), desk.representative("bo", "Bára ehf."))
    desk.office.send(Server.people.set_disabled(id_of(desk.office, "bo"), true))
    _ = desk.invite("Dan", "dan@exmaple.com", "Drangur ehf.")
    tab = desk.office.open_tab("/lists/{desk.id}")
    tab.click("Publish provisional list")
    expect tab.has_text(css("dialog"), "Nobody can object for 1 owner on this list")
    tab.click("Publish")

    desk.lodge_transfer(eyri, 2, 1004, 1005)
    expect warnings(open_review(desk)) == [never_accepted]
  })
}

// ## Whatever has happened to the seller's representatives

// Dora has an account from the start, and the others have to be invited.
type Person = dan | di | dora
type Event = named | accepts | disabled | enabled | taken_off | uninvited
type History = List<(Person, Event)> where it.size <= 8

fn Person.email(self) -> Text { "{@name}@example.com" }

fn can_sign_in(person: Person) -> Bool {
  anonymous().post_call(Server.account.sign_in(person.email(), "a-password")).status() == 200
}

test "a review warns unless someone who is named for the seller really can sign in" (
  history: History,
) with scenarios, test_tabs {
  set_time_limit(5m)
  play(() => {
    desk = published()
    (office, drangur, _) = (desk.office, desk.owner_id("Drangur ehf."), joined("dora"))
    desk.lodge_transfer(desk.representative("eva", "Eyri ehf."), 2, 1004, 1005)
    review = open_review(desk)
    var named = Set<Person>(), unused_codes = Map<Person, Text>()
    for (person, event) in history {
      id = office.send(Server.people.list()).first_where(it => it.email == person.email())?.id
      match (event, id) {
        (:named, none) => unused_codes[person] = desk.invite("Dan", person.email(), "Drangur ehf.")
        (:named, some(_)) => desk.appoint(person.name, "Drangur ehf.")
        (:accepts, _) if unused_codes.get(person) is some(code) => {
          reply = anonymous().post_call(Server.reset.set_password(code, "a-password"))
          if reply.status() == 200 { _ = unused_codes.swap_remove(person) }
        }
        (:disabled | :enabled, some(it)) =>
          office.send(Server.people.set_disabled(it, event is :disabled))
        (:taken_off, some(it)) => office.send(Server.representatives.remove(drangur, it))
        (:uninvited, some(it)) if unused_codes.has(person) => {
          office.send(Server.people.withdraw(it))
          _ = (unused_codes.swap_remove(person), named.swap_remove(person))
        }
        else => continue
      }

      if event is :named { _ = named.add(person) }
      if event is :taken_off { _ = named.swap_remove(person) }
      is_reached = Person.all.any(it => named.has(it) and can_sign_in(it))
      shown = warnings(review)
      expect shown.is_empty() == is_reached
      for it in Person.all {
        expect shown.join("").contains(it.email())
          == (not is_reached and named.has(it) and unused_codes.has(it))
      }
    }
  })
}
