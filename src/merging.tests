import calls { Edit }
import tasks
import test_tabs { BrowserTab, becomes_true, css }
import server/members
import server/saved_state
import server/scenarios { TestClient, checkpoint, kill, start, wait }
import ../share/fleet { Entry }
import ../share/terms { Terms }
import ./account { signed_in }
import ./helpers {
  Desk, Ending, cod, cod_fleet, draft_of, pass_deadline, rows, with_one_cap, with_two_caps,
}
import ./main { play }
import ./old_data { play_before_role_rules }
import ./people { id_of, invited }
import ./roles { Role }
import ./lists
import ./objections
import ./publishing
import ./representatives
import ./vessels

// The helpers' draft, but with vessel 1003 under a second name.
fn entered_twice(twin: Name = "Alda ehf.") -> Desk {
  fleet = cod_fleet.map(it => if it.number == 1003 { Entry { ..it, owner: twin } } else { it })
  draft_of(signed_in("admin"), cod, fleet)
}

fn haddock(office: TestClient) -> Desk {
  draft_of(office, Terms { species: "Haddock", year: 2027, allowed_catch: 50_000, cap: 40 }, [
    Entry { ..cod_fleet[0], share: 3 },
    Entry { ..cod_fleet[1], share: 4 },
    Entry { ..cod_fleet[2], owner: "Alda ehf.", share: 3 },
  ])
}

const newcomer = Entry { number: 1007, name: "Askur", owner: "Alda ehf.", share: 5 }

fn preview_of(desk: Desk, owner: Str) -> Duplicate {
  desk.office.send(Server.merging.preview(desk.owner_id(owner)))
}

// An owner as an officer would pick them now.
fn picked(desk: Desk, name: Name) -> Owner { Owner { id: desk.owner_id(name), name } }

fn merge_now(desk: Desk, duplicate: Str, kept: Name) {
  seen = Seen.of(preview_of(desk, duplicate).version)
  desk.office.send(Server.merging.merge(seen, picked(desk, kept)))
}

fn entries(desk: Desk) -> List<Entry> {
  desk.sheet().figures.vessels().sorted_by(it => it.number).map(it => it.entry())
}

fn acting_for(desk: Desk, owner: Str) -> List<Text> {
  preview_of(desk, owner).representatives.map(it => it.name).sorted()
}

// The register and every list, as the office is sent them.
fn records(desk: Desk) -> List<Text> {
  sheets = desk.office.send(Server.lists.all())
    .map(it => desk.office.post_call(Server.lists.one(it.id)).body)
  sheets + [desk.office.post_call(Server.owners.all()).body]
}

test "a merged company has one cap, whichever name is kept" with scenarios {
  (duplicate, kept): (Name, Name) = each(("Alda ehf.", "Alda hf."), ("Alda hf.", "Alda ehf."))
  play(() => {
    desk = entered_twice()
    expect desk.kilograms() == with_two_caps
    expect preview_of(desk, "Alda ehf.").vessels.map(it => "{it.number} {it.list}")
      == ["1003 Cod 2027/28"]
    merge_now(desk, duplicate, kept)
    expect desk.kilograms() == with_one_cap
    expect desk.office.send(Server.owners.names())
      == [kept, "Bára ehf.", "Drangur ehf.", "Eyri ehf."]
    expect entries(desk)
      == cod_fleet.map(it => if it.owner == "Alda hf." { Entry { ..it, owner: kept } } else { it })
  })
}

test "one merge changes every draft, and outlasts a restart" with scenarios {
  play(() => {
    desk = entered_twice()
    other = haddock(desk.office)
    expect other.kilograms() == [15_000, 20_000, 15_000]
    merge_now(desk, "Alda ehf.", "Alda hf.")
    kill()
    start([])
    expect desk.kilograms() == with_one_cap
    expect other.kilograms() == [10_000, 20_000, 10_000]
      and other.sheet().figures.unassigned == 10_000
  })
}

test "both owners' representatives act for the kept one, once each, and aren't mailed"
    with scenarios {
  play(() => {
    desk = entered_twice()
    (ann, ari) = (desk.representative("ann", "Alda hf."), desk.representative("ari", "Alda ehf."))
    una = desk.representative("una", "Alda hf.")
    desk.appoint("una", "Alda ehf.")
    since = checkpoint()
    merge_now(desk, "Alda ehf.", "Alda hf.")
    wait(15m)
    expect acting_for(desk, "Alda hf.") == ["ann", "ari", "una"]
    expect since.outgoing_calls("MAIL").is_empty()
    expect una.send(Server.lists.own_owners()) == ["Alda hf."]

    desk.publish()
    desk.lodge(ari, 1001, 31)
    desk.lodge(ann, 1003, 21)
  })
}

test "a representative who is only invited, or is disabled, isn't lost" with scenarios {
  play(() => {
    desk = entered_twice()
    desk.appoint("di", "Alda ehf.")
    _ = desk.representative("ari", "Alda ehf.")
    desk.office.send(Server.people.set_disabled(id_of(desk.office, "ari"), true))
    before = preview_of(desk, "Alda ehf.").representatives
    merge_now(desk, "Alda ehf.", "Alda hf.")
    expect before.size == 2 and preview_of(desk, "Alda hf.").representatives == before
  })
}

test "merging owners who look alike lets their draft be published" with scenarios {
  play(() => {
    desk = entered_twice(twin: "Alda hf")
    expect desk.publish() fails e and e.message.contains("look alike")
    merge_now(desk, "Alda hf", "Alda hf.")
    desk.publish()
    expect desk.kilograms() == with_one_cap
  })
}

test "a duplicate's name isn't remembered" with scenarios {
  play(() => {
    desk = entered_twice(twin: "Alda hf")
    _ = desk.representative("ari", "Alda hf")
    merge_now(desk, "Alda hf", "Alda hf.")
    desk.office.send(Server.vessels.add(desk.id, Entry { ..newcomer, owner: "Alda hf" }))
    again = preview_of(desk, "Alda hf")
    expect again.vessels.map(it => it.number) == [1007] and again.representatives.is_empty()
  })
}

test "a merge into itself, by a member, or of an owner who has gone is refused" with scenarios {
  play(() => {
    desk = entered_twice()
    (office, ann) = (desk.office, desk.representative("ann", "Alda hf."))
    [alda, twin, bara] = ["Alda hf.", "Alda ehf.", "Bára ehf."].map(
      it => preview_of(desk, it).version
    ) else panic("there are three")
    (to_alda, to_twin, to_bara) =
      (picked(desk, "Alda hf."), picked(desk, "Alda ehf."), picked(desk, "Bára ehf."))
    before = records(desk)
    expect office.send(Server.merging.merge(Seen.of(alda), to_alda)) fails e
      and e.message == "An owner can't be merged into itself."
    expect ann.send(Server.merging.merge(Seen.of(twin), to_alda)) fails e and e.kind is :forbidden
    expect ann.send(Server.merging.preview(twin.id)) fails e and e.kind is :forbidden
    expect records(desk) == before

    merge_now(Desk { ..desk, office: invited("olga", :officer).0 }, "Alda ehf.", "Alda hf.")
    merged = records(desk)
    expect office.send(Server.merging.merge(Seen.of(twin), to_bara)) fails e
      and e.message == "The duplicate is no longer in the register."
    expect office.send(Server.merging.merge(Seen.of(bara), to_twin)) fails e
      and e.message == "The owner to keep is no longer in the register."
    expect records(desk) == merged
  })
}

type Meanwhile = new_vessel | new_share | sold | new_title | named | taken_off | renamed

test "nothing is merged if the duplicate has changed since it was shown" with scenarios {
  meanwhile = each(Meanwhile.all)
  play(() => {
    desk = entered_twice()
    _ = desk.representative("ari", "Alda ehf.")
    (office, shown, arnar) = (desk.office, preview_of(desk, "Alda ehf.").version, entries(desk)[2])
    match meanwhile {
      :new_vessel => office.send(Server.vessels.add(desk.id, newcomer))
      :new_share => _ = office.send(Server.vessels.change(desk.id, 1003, Edit.of(arnar, Entry {
        ..arnar,
        share: 21,
      })))
      :sold => _ = office.send(Server.vessels.change(desk.id, 1003, Edit.of(arnar, Entry {
        ..arnar,
        owner: "Eyri ehf.",
      })))
      :new_title => _ =
        office.send(Server.lists.change_terms(desk.id, Edit.of(cod, Terms { ..cod, year: 2028 })))
      :named => desk.appoint("di", "Alda ehf.")
      :taken_off => office.send(Server.representatives.remove(shown.id, id_of(office, "ari")))
      :renamed => _ = office.send(Server.owners.rename(shown.id, Edit.of("Alda ehf.", "Nes ehf.")))
    }

    before = records(desk)
    expect office.send(Server.merging.merge(Seen.of(shown), picked(desk, "Alda hf."))) fails e
      and e.message.contains("changed since you saw it")
    expect records(desk) == before
  })
}

test "a change to another owner doesn't stop a merge, but a merge stops a stale publication"
    with scenarios {
  play(() => {
    desk = entered_twice()
    shown = Seen.of(preview_of(desk, "Alda ehf.").version)
    desk.office.send(Server.vessels.add(desk.id, Entry { ..newcomer, owner: "Alda hf." }))
    desk.appoint("di", "Alda hf.")
    stale = Seen.of(desk.sheet().version)
    desk.office.send(Server.merging.merge(shown, picked(desk, "Alda hf.")))
    expect desk.office.send(Server.publishing.provisional(stale, helpers.march(2))) fails e
      and e.message.contains("changed since you saw it")
  })
}

// ## The rules that outrank a merge

const already_published = "Alda ehf. can't be merged into another owner, since its vessel 1003 has been published on Cod 2027/28, and a published list never changes."

test "a duplicate who is on a published list isn't merged, even on a draft" with scenarios {
  ending = each(Ending.all)
  play(() => {
    other = haddock(signed_in("admin"))
    desk = entered_twice()
    shown = Seen.of(preview_of(desk, "Alda ehf.").version)
    desk.publish()
    pass_deadline()
    desk.close(ending)

    before = records(desk)
    expect preview_of(desk, "Alda ehf.").refusal == already_published
    expect desk.office.send(Server.merging.merge(shown, picked(desk, "Alda hf."))) fails e
      and e.message == already_published
    expect records(desk) == before and other.kilograms() == [15_000, 20_000, 15_000]
  })
}

test "the kept owner may be on a published list, which stays as it was" with scenarios {
  play(() => {
    desk = helpers.published()
    desk.lodge(desk.representative("ann", "Alda hf."), 1001, 31)
    (other, ari) = (haddock(desk.office), desk.representative("ari", "Alda ehf."))
    before = desk.sheet()
    expect ari.send(Server.objections.all(desk.id)).is_empty()
    merge_now(desk, "Alda ehf.", "Alda hf.")
    expect desk.sheet() == before and other.kilograms() == [10_000, 20_000, 10_000]
    expect ari.send(Server.objections.all(desk.id)).map(it => it.vessel.number) == [1001]
  })
}

test "someone with both roles doesn't stop a merge into their owner" with scenarios {
  play_before_role_rules((desk, _) => {
    other = haddock(desk.office)
    merge_now(other, "Alda ehf.", "Bára ehf.")
    expect acting_for(desk, "Bára ehf.") == ["Bo"] and entries(other)[2].owner == "Bára ehf."
  })
}

// No scene can set this up, since the old data's Bo acts for an owner on a published list.
test "someone with both roles isn't moved to an owner whom they don't act for yet" {
  acts_for_both = each(false, true)
  var db = State {}, tx = saved_state.fake_tx("office", Moment.epoch(), Role.admin.rank())
  bo = members.add_account(edit tx, "bo", members.no_password(), database)
  members.set_role(edit tx, bo.id, Role.officer.rank(), members.allowed_by_app(), database)
  db.names.put(bo.id, "Bo")
  named = Representative { named_by: "office", since: Moment.epoch() }
  db.representatives.put((bo.id, "twin"), named)
  if acts_for_both {
    db.representatives.put((bo.id, "alda"), named)
    move_representatives(edit db, tx, "twin", "alda")
    expect db.representatives.all().keys() == [(bo.id, "alda")]
  } else {
    expect move_representatives(edit db, tx, "twin", "alda") fails e
      and e.message.starts_with("Bo is in the office, so they can't come to act for another owner.")
  }
}

// ## At the same time

test "of two officers who merge a pair each way at once, one is refused" with scenarios {
  play(() => {
    (desk, (olga, _)) = (entered_twice(), invited("olga", :officer))
    _ = (desk.representative("ann", "Alda hf."), desk.representative("ari", "Alda ehf."))
    (alda, twin) = (preview_of(desk, "Alda hf.").version, preview_of(desk, "Alda ehf.").version)
    (to_alda, to_twin) = (picked(desk, "Alda hf."), picked(desk, "Alda ehf."))
    (one, other) = tasks.all(
      () => desk.office.post_call(Server.merging.merge(Seen.of(twin), to_alda)),
      () => olga.post_call(Server.merging.merge(Seen.of(alda), to_twin)),
    )
    expect [one.status(), other.status()].sorted() == [200, 404]
    kept = if one.status() == 200 { "Alda hf." } else { "Alda ehf." }
    expect desk.kilograms() == with_one_cap and acting_for(desk, kept) == ["ann", "ari"]
  })
}

test "of a merge and a publication at once, exactly one goes through" with scenarios {
  first = each(0, 1)
  play(() => {
    desk = entered_twice()
    twin = Seen.of(preview_of(desk, "Alda ehf.").version)
    requests = [
      desk.office.new_call(Server.merging.merge(twin, picked(desk, "Alda hf."))),
      desk.office.new_call(
        Server.publishing.provisional(Seen.of(desk.sheet().version), helpers.march(2))
      ),
    ]
    replies = tasks.map_index(2, i => requests[(first + i) % 2].send())
    expect replies.count(reply => reply.status() == 200) == 1
    expect desk.kilograms()
      == if desk.sheet().stage is :draft { with_one_cap } else { with_two_caps }
  })
}

// ## Through the page

fn open_merge(desk: Desk, duplicate: Str) -> BrowserTab {
  tab = desk.office.open_tab("/owners")
  tab.click("Manage {duplicate}")
  tab.click("Merge into another owner")
  tab
}

fn keep(tab: BrowserTab, owner: Str) {
  tab.type("The owner to keep", owner)
  tab.click(css("[role=option]", text: owner))
}

test "an officer sees the duplicate's vessels and representatives, and merges it"
    with scenarios, test_tabs {
  play(() => {
    desk = entered_twice()
    _ = haddock(desk.office)
    _ = (desk.representative("ann", "Alda hf."), desk.representative("ari", "Alda ehf."))
    tab = open_merge(desk, "Alda ehf.")
    expect rows(tab, "Vessels to merge")
      == ["Arnar | 1003 | Cod 2027/28 | 20", "Arnar | 1003 | Haddock 2027/28 | 3"]
    expect tab.texts(css(".merge li small")) == ["ari@example.com"]
    tab.click("Merge")
    expect desk.kilograms() == with_two_caps  // since no owner has been picked

    tab.type("The owner to keep", "alda")
    expect tab.texts(css("[role=option]")) == ["Alda hf."]
    keep(tab, "Alda hf.")
    tab.click("Merge")
    expect tab.is_visible("The owners are merged.") and tab.count(css("dialog[open]")) == 0
    expect desk.kilograms() == with_one_cap
    expect rows(tab, "Register of owners") == [
      "Alda hf. | ann and ari | Manage",
      "Bára ehf. | Nobody yet | Manage",
      "Drangur ehf. | Nobody yet | Manage",
      "Eyri ehf. | Nobody yet | Manage",
    ]
  })
}

test "an officer is told of a vessel that was added meanwhile, and merges on a second try"
    with scenarios, test_tabs {
  delay = each(0s, 5s)  // The page may or may not have heard of it.
  play(() => {
    (desk, (olga, _)) = (entered_twice(), invited("olga", :officer))
    tab = open_merge(desk, "Alda ehf.")
    keep(tab, "Alda hf.")
    olga.send(Server.vessels.add(desk.id, newcomer))
    wait(delay)
    tab.click("Merge")
    expect tab.has_text(css("dialog"), "changed since")
    expect desk.office.send(Server.owners.names()).has("Alda ehf.")

    expect rows(tab, "Vessels to merge")
      == ["Arnar | 1003 | Cod 2027/28 | 20", "Askur | 1007 | Cod 2027/28 | 5"]
    wait(1s)
    tab.click("Merge")
    expect desk.kilograms() == [19_091, 32_500, 12_727, 16_250, 13_000, 3_250, 3_182]
  })
}

test "an officer is told if the owner whom they picked has been renamed, and picks again"
    with scenarios, test_tabs {
  (delay, is_name_reused) = (each(0s, 5s), each(true, false))
  play(() => {
    desk = entered_twice()
    colleague = Desk { ..desk, office: invited("olga", :officer).0 }
    tab = open_merge(desk, "Alda ehf.")
    keep(tab, "Alda hf.")
    colleague.rename("Alda hf.", "Nes hf.")
    if is_name_reused { colleague.rename("Bára ehf.", "Alda hf.") }
    before = records(desk)
    wait(delay)

    // Pressing again doesn't get past it, since the field still has the old name.
    for _ in 0..2 {
      tab.click("Merge")
      expect records(desk) == before and desk.kilograms() == with_two_caps
      expect tab.is_visible(
        "The owner whom you picked as “Alda hf.” is now called “Nes hf.”, so nothing was merged. Pick the owner to keep again."
      )
      wait(5s)
    }

    keep(tab, "Nes hf.")
    tab.click("Merge")
    expect desk.kilograms() == with_one_cap and entries(desk)[2].owner == "Nes hf."
  })
}

test "an officer who has been told may pick the owner who has that name now"
    with scenarios, test_tabs {
  play(() => {
    desk = entered_twice()
    tab = open_merge(desk, "Alda ehf.")
    keep(tab, "Alda hf.")
    desk.rename("Alda hf.", "Nes hf.")
    desk.rename("Bára ehf.", "Alda hf.")
    tab.click("Merge")
    expect tab.has_text(css("dialog"), "is now called “Nes hf.”")
    keep(tab, "Alda hf.")
    tab.click("Merge")
    expect entries(desk)[..3].map(it => it.owner) == ["Nes hf.", "Alda hf.", "Alda hf."]
  })
}

// The duplicate, the owner who is picked and a bystander, and the names that they may be given.
table Company | first_name: Name {
  duplicate   | "Alda ehf."
  kept        | "Alda hf."
  bystander   | "Bára ehf."
}

const new_names: List<Name> = ["Alda hf.", "Nes hf.", "ALDA HF.", "Alda ehf.", "Bára ehf."]

type Picking = by_click | by_keys | by_whole_name
data Renaming { company: Company, new_name: u8, is_noticed: Bool }
type Renamings = List<Renaming> where it.size <= 4

fn check_merges_as_shown(picking: Picking, renamings: [Renaming]) {
  desk = entered_twice()
  ids = Company.all.map(it => desk.owner_id(it.first_name))
  var names = Company.all.map(it => it.first_name)
  tab = open_merge(desk, "Alda ehf.")
  tab.type("The owner to keep", if picking is :by_whole_name { "Alda hf." } else { "alda h" })
  match picking {
    :by_click => tab.click(css("[role=option]", text: "Alda hf."))
    :by_keys => for key in ["down", "enter"] { tab.press(key) }
    :by_whole_name => {}
  }

  var was_duplicate_renamed = false
  for it in renamings {
    (at, name) = (Int(it.company), new_names[it.new_name % new_names.size])
    reply = desk.office.post_call(Server.owners.rename(ids[at], Edit.of(names[at], name)))
    if reply.status() == 200 { names[at] = name }
    was_duplicate_renamed = was_duplicate_renamed or names[0] != "Alda ehf."
    if it.is_noticed { wait(5s) }
  }

  before = records(desk)
  tab.press_in("Merge", "enter")
  if tab.is_visible("The owners are merged.") {
    expect names[..2] == ["Alda ehf.", "Alda hf."]
    expect desk.sheet().figures.vessels().any(it => it.number == 1003 and it.owner.id == ids[1])
  } else {
    expect was_duplicate_renamed or names[1] != "Alda hf."
    expect records(desk) == before and tab.count(css("dialog [role=alert]")) > 0
  }

  // Going back to the field isn't picking again.
  if names[1] != "Alda hf." {
    wait(5s)
    tab.focus("The owner to keep")
    tab.press_in("Merge", "enter")
    expect records(desk) == before
  }
}

test "whatever is renamed meanwhile, a merge is of the two owners as they were on the screen" (
  picking: Picking,
  renamings: Renamings,
) with scenarios, test_tabs {
  set_time_limit(5m)
  play(() => check_merges_as_shown(picking, renamings))
}

test "however an owner was picked, another who takes their name doesn't take the pick"
    with scenarios, test_tabs {
  (picking, is_noticed) = (each(Picking.all), each(true, false))
  play(() => check_merges_as_shown(picking, [
    Renaming { company: :kept, new_name: 1, is_noticed },
    Renaming { company: :bystander, new_name: 0, is_noticed },
  ]))
}

test "the dialog says so if another officer has merged either owner away"
    with scenarios, test_tabs {
  play(() => {
    desk = entered_twice()
    (from_gone, into_gone) = (open_merge(desk, "Alda ehf."), open_merge(desk, "Bára ehf."))
    keep(into_gone, "Alda ehf.")
    merge_now(desk, "Alda ehf.", "Alda hf.")
    wait(5s)
    expect from_gone.is_visible("That owner is no longer in the register.")
    into_gone.click("Merge")
    expect into_gone.is_visible("The owner to keep is no longer in the register.")
  })
}

test "the dialog says why a duplicate on a published list can't be merged"
    with scenarios, test_tabs {
  play(() => {
    desk = entered_twice()
    desk.publish()
    tab = open_merge(desk, "Alda ehf.")
    expect tab.is_visible(already_published) and tab.is_disabled("Merge")
    expect tab.has_text(css("dialog"), "merge that one into this instead")
  })
}

test "an owner with nothing to hand over is merged once, though the reply is lost"
    with scenarios, test_tabs {
  play(() => {
    desk = entered_twice()
    desk.office.send(
      Server.vessels.remove(
        desk.id,
        Seen.of(
          desk.sheet().figures.vessels().first_where(it => it.number == 1003)
            else panic("it's there")
        ),
      )
    )
    tab = open_merge(desk, "Alda ehf.")
    expect tab.is_visible("This owner has no vessel on any list.")
    expect tab.is_visible("Nobody acts for this owner.")
    keep(tab, "Alda hf.")
    tab.set_network(:lost_reply(1))
    tab.click("Merge")
    expect becomes_true(30s, () => tab.is_visible("The owners are merged."))
    expect tab.count(css("dialog[open]")) == 0 and rows(tab, "Register of owners").size == 4
  })
}

test "turning a page of the duplicate's vessels doesn't merge it" with scenarios, test_tabs {
  play(() => {
    desk = entered_twice()
    desk.office.send(Server.vessels.add_all(desk.id, List.filled_by(25, i => Entry {
      ..newcomer,
      number: 2001 + i,
    })))

    tab = open_merge(desk, "Alda ehf.")
    keep(tab, "Alda hf.")
    tab.click(css("dialog [aria-label='Next page']"))
    expect rows(tab, "Vessels to merge") == ["Askur | 2025 | Cod 2027/28 | 5"]
    tab.click(css("dialog th button", text: "Number"))
    expect desk.office.send(Server.owners.names()).has("Alda ehf.")
  })
}
