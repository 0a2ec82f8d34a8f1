// Nobody is in the office and acts for an owner at the same time.
import tasks
import test_tabs { css }
import server/scenarios { anonymous, checkpoint, wait }
import ./account { mailed_code, signed_in }
import ./helpers { Desk, drafted, published }
import ./main { play }
import ./old_data { play_before_role_rules }
import ./people { id_of, invited }
import ./objections
import ./reset
import ./lists

fn refusal(name: Str, owners: Str) -> Text {
  "{name} can't be in the office while they act for an owner. First take them off {owners}."
}

test "a representative gets no role in the office until they're off every owner"
    with scenarios, test_tabs {
  play(() => {
    desk = published()
    bo = desk.representative("bo", "Bára ehf.")
    (office, bo_id) = (desk.office, id_of(desk.office, "bo"))
    desk.appoint("bo", "Drangur ehf.")
    desk.lodge(desk.representative("eva", "Eyri ehf."), 1005, 20)
    for role in [Role.officer, :admin] {
      expect office.send(Server.people.set_role(bo_id, role)) fails e
        and e.message == refusal("bo", "“Bára ehf.” and “Drangur ehf.”")
    }

    office.send(Server.representatives.remove(desk.owner_id("Bára ehf."), bo_id))
    tab = office.open_tab("/people")
    tab.click("Make bo@example.com officer")
    expect tab.has_text(css("body"), refusal("bo", "“Drangur ehf.”"))
    expect bo.send(Server.objections.all(desk.id)).is_empty()
  })
}

test "a former representative can be an officer, and decides only what others wrote"
    with scenarios {
  play(() => {
    desk = published()
    (bo, bo_id) = (desk.representative("bo", "Bára ehf."), id_of(desk.office, "bo"))
    desk.lodge(bo, 1002, 30)
    desk.lodge(desk.representative("eva", "Eyri ehf."), 1005, 20)
    desk.office.send(Server.representatives.remove(desk.owner_id("Bára ehf."), bo_id))
    desk.office.send(Server.people.set_role(bo_id, :officer))

    bos_desk = Desk { ..desk, office: bo }
    bos_desk.decide(1005, :rejected)
    expect bos_desk.decide(1002, :upheld) fails e
      and e.message == "You have acted for this owner, so another officer has to decide."
  })
}

test "inviting a representative again as an officer changes nothing, and sends no mail"
    with scenarios {
  role = each(Role.officer, Role.admin)
  play(() => {
    desk = drafted()
    (first_code, since) = (desk.invite("Di", "di@example.com", "Drangur ehf."), checkpoint())
    before = desk.office.send(Server.people.list())
    expect desk.office.send(Server.people.invite("Diana", "DI@example.com", role)) fails e
      and e.message == refusal("Di", "“Drangur ehf.”")
    wait(15m)
    expect since.outgoing_calls("MAIL").is_empty()
    expect desk.office.send(Server.people.list()) == before

    anonymous().send(Server.reset.set_password(first_code, "a-password"))
    expect not signed_in("di").send(Server.account.is_staff())
  })
}

test "a representative can be invited again as a member" with scenarios {
  play(() => {
    desk = drafted()
    (_, since) = (desk.invite("Di", "di@example.com", "Drangur ehf."), checkpoint())
    desk.office.send(Server.people.invite("Di", "di@example.com", :member))
    anonymous().send(Server.reset.set_password(mailed_code("di", since), "a-password"))
    expect signed_in("di").send(Server.lists.own_owners()) == ["Drangur ehf."]
  })
}

test "ADMIN_EMAIL doesn't make a representative an admin" with scenarios {
  name = each("bo", "di")
  play(() => {
    desk = drafted()
    _ = (
      desk.representative("bo", "Bára ehf."),
      desk.invite("Di", "di@example.com", "Drangur ehf."),
    )
    before = desk.office.send(Server.people.list())
    scenarios.start(["ADMIN_EMAIL={name}@example.com"])
    expect desk.office.send(Server.people.list()) == before
  })
}

test "someone who is named and promoted at once gets just one of the roles" with scenarios {
  first = each(0, 1)
  play(() => {
    (desk, (bo, bo_id)) = (drafted(), invited("bo"))
    requests = [
      desk.office.new_call(Server.people.set_role(bo_id, :officer)),
      desk.office.new_call(
        Server.representatives.add(desk.owner_id("Bára ehf."), "Bo", "bo@example.com")
      ),
    ]
    replies = tasks.map_index(2, i => requests[(first + i) % 2].send())
    expect replies.count(reply => reply.status() == 200) == 1
    expect bo.send(Server.account.is_staff()) == bo.send(Server.lists.own_owners()).is_empty()
  })
}

test "People marks someone who was saved with both roles, until an admin ends either"
    with scenarios, test_tabs {
  stays_in_office = each(false, true)
  play_before_role_rules((desk, bo) => {
    _ = desk.representative("eva", "Eyri ehf.")
    tab = desk.office.open_tab("/people")
    expect tab.texts(css(".both-roles")) == [
      "Has both roles An admin can make them a member, or take them off “Bára ehf.” under Owners.",
    ]
    expect tab.has_text(css("li:has(.both-roles)"), "bo@example.com")
    tab.click("Make bo@example.com admin")
    expect tab.has_text(css("body"), refusal("Bo", "“Bára ehf.”"))

    if stays_in_office {
      tab.click(css(".both-roles a"))
      for button in ["Manage Bára ehf.", "Remove Bo", "Remove"] { tab.click(button) }
      tab.visit("/people")
    } else {
      tab.click("Make bo@example.com member")
    }

    expect tab.count(css(".both-roles")) == 0
    expect bo.send(Server.account.is_staff()) == stays_in_office
  })
}

// ## In any order

table Firm | title: Str {
  bara     | "Bára ehf."
  eyri     | "Eyri ehf."
}

// All that an admin can do about one person, and their accepting an invitation.
type Step =
  | name(Firm)
  | invite(Role)
  | set_role(Role)
  | take_off(Firm)
  | set_disabled(Bool)
  | withdraw
  | accept

type Steps = List<Step> where 4 <= it.size <= 12

fn take_step(desk: Desk, step: Step) {
  (office, email) = (desk.office, "bo@example.com")
  id = find_bo(desk)?.id else "nobody"
  match step {
    :name(firm) => office.send(Server.representatives.add(desk.owner_id(firm.title), "Bo", email))
    :invite(role) => office.send(Server.people.invite("Bo", email, role))
    :set_role(role) => office.send(Server.people.set_role(id, role))
    :take_off(firm) => office.send(Server.representatives.remove(desk.owner_id(firm.title), id))
    :set_disabled(is_disabled) => office.send(Server.people.set_disabled(id, is_disabled))
    :withdraw => office.send(Server.people.withdraw(id))
    :accept => {
      since = checkpoint()
      office.send(Server.people.invite("Bo", email, find_bo(desk)?.role else :member))
      anonymous().send(Server.reset.set_password(mailed_code("bo", since), "a-password"))
    }
  }
}

fn find_bo(desk: Desk) -> people.Person? {
  copy desk.office.send(Server.people.list()).first_where(it => it.email == "bo@example.com")
}

test "no order of steps leaves someone with both roles" (steps: Steps) with scenarios {
  set_time_limit(2m)
  play(() => {
    desk = drafted()
    for step in steps {
      take_step(desk, step) catch e { expect e.kind is :invalid | :not_found }
      wait(1s)  // for any mail to go
      is_in_office = find_bo(desk)?.role is some(:officer | :admin)
      is_acting = desk.office.send(Server.owners.all()).any(it => not it.representatives.is_empty())
      expect not (is_in_office and is_acting)
    }
  })
}
