import server/access_test { Customer }
import server/scenarios { TestClient, anonymous }
import server/two_worlds
import ../share/fleet { Entry, Name }
import ../share/terms { Species, Terms }
import ./account { joined, signed_in }
import ./helpers { cod, cod_fleet, draft_of, plea, published }
import ./main { play }
import ./objections { Plea }
import ./people { invited }
import ./vessels
import ./deciding

// This fails if a user can see or change what's another's, or use what's only for staff. It finds
// each export by itself. What's listed here is meant to be shared, as the published lists are.
test "each route keeps users apart" with scenarios {
  set_time_limit(5m)
  access_test.run(play, set_up_users, [
    :shared("/_calls/account/join"),
    :shared("/_calls/reset/*"),
    :shared("/_calls/lists/all"),
    :shared("/_calls/lists/one"),
    :shared("/_calls/lists/takes_objections"),
  ])
}

// The test above lets a `:shared` route send anything. This one plays a scene twice, changing only
// a secret, and fails if any route then sends an outsider something different.
test "only staff can tell what a member's email address is" with scenarios {
  set_time_limit(5m)
  two_worlds.run(play, worlds => {
    (admin, (bo, _)) = (signed_in("admin"), invited("bo"))
    _ = worlds.secretly_either(
      owner: admin,
      outsiders: [bo, anonymous()],
      () => admin.post_call(Server.people.invite("Ann", "ann@example.com", :member)),
      () => admin.post_call(Server.people.invite("Ann", "amy@example.com", :member)),
    )
  })
}

test "other owners can't tell that an objection has been lodged" with scenarios {
  set_time_limit(5m)
  two_worlds.run(play, worlds => {
    desk = published()
    (bo, ann) = (desk.representative("bo", "Bára ehf."), desk.representative("ann", "Alda hf."))
    desk.lodge(ann, 1001, 31)
    _ = worlds.secretly(
      owner: bo,
      outsiders: [ann, joined("sam"), anonymous()],
      () => bo.post_call(Server.objections.lodge(desk.id, 1002, plea(30))),
    )
    _ = ann.post_call(Server.objections.lodge(desk.id, 1002, plea(1)))
    _ = ann.post_call(Server.objections.amend(desk.id, 1002, calls.Edit.of(plea(30), plea(1))))
  })
}

test "other owners can't tell how an objection was decided, or why" with scenarios {
  set_time_limit(5m)
  two_worlds.run(play, worlds => {
    desk = published()
    (bo, ann) = (desk.representative("bo", "Bára ehf."), desk.representative("ann", "Alda hf."))
    desk.lodge(bo, 1002, 30)
    seen = calls.Seen.of(desk.correction(1002))
    _ = worlds.secretly_either(
      owner: desk.office,
      outsiders: [ann, anonymous()],
      () => desk.office.post_call(Server.deciding.decide(seen, :upheld, "The papers are good.")),
      () => desk.office.post_call(Server.deciding.decide(seen, :rejected, "They're forged.")),
    )
    desk.lodge_transfer(ann, 25, 1002, 1001)
    desk.lodge_transfer(bo, 1, 1001, 1002)
    desk.answer(ann, 1001, 1002)
  })
}

// List what a lower role may use after `except`, so that a route that's added later is refused too.
const only_for_admins = """
  /_calls/people/* except /_calls/people/list /_calls/people/invite /_calls/people/withdraw
  /_calls/people/set_disabled
  """

// This is called for each of two users, on one server. If the test can't make an export work, it
// prints a line to add here, and a release waits for that.
fn set_up_users(name: Str) -> Customer {
  (signed_out, admin) = (joined("old-{name}"), signed_in("admin"))
  expect signed_out.post("/_calls/sign_out", "").status() == 204
  ((clerk, _), (leaver, leaver_id)) =
    (invited("clerk-{name}", :officer), invited("left-{name}", :officer))
  Customer {
    people: [set_up_owner(admin, name)],
    staff: [copy admin, copy clerk],  // They may see every user's data.
    staff_only: [
      "/_calls/people/*",
      "/_calls/deciding/*",
      "/_calls/merging/*",
      "/_calls/owners/*",
      "/_calls/publishing/*",
      "/_calls/representatives/*",
      "/_calls/vessels/*",
      "/_calls/lists/create",
      "/_calls/lists/change_terms",
      "/_calls/lists/discard",
    ],
    refused: [(signed_out, "/_calls/account/my_name"), (clerk, only_for_admins)],
    leavers: [(leaver, admin.new_call(Server.people.set_disabled(leaver_id, true)))],
  }
}

// Returns the representative of an owner who has objected to a list, and of the seller in a
// transfer.
fn set_up_owner(office: TestClient, name: Str) -> TestClient {
  species = Species.of("Cod {name}") else panic("that's short enough")
  owner = Name.of("Owner {name}") else panic("that's short enough")
  fleet = cod_fleet.map(entry => Entry { ..entry, owner })
  desk = draft_of(office, Terms { ..cod, species }, fleet)
  seller = Name.of("Seller {name}") else panic("that's short enough")
  office.send(Server.vessels.add(desk.id, Entry {
    number: 1007,
    name: "Selur",
    owner: seller,
    share: 5,
  }))

  desk.publish()

  user = desk.representative(name, owner)
  desk.appoint(name, seller)
  grounds = objections.Statement.of("The grounds of {name}") else panic("that's short enough")
  user.send(Server.objections.lodge(desk.id, 1001, Plea { share: 31, grounds }))
  desk.lodge_transfer(user, 1, 1007, 1001, grounds: grounds)
  desk.answer(user, 1007, 1001, reasons: grounds)
  user
}
