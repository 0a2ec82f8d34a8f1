// Scenes that start on what an older release saved. Each folder in old_data/ is such a store, less
// its padding, with the helpers' list published until noon on 2 March.
import server/scenarios { TestClient, anonymous, checkpoint }
import ./account { mailed_code, signed_in }
import ./helpers { Desk }
import ./main { play_on }
import ./lists
import ./reset

// Commit 0005de8 wrote this, before the rules against having both roles and against owners who look
// alike. Bo was named to act for Bára ehf., and made an officer. Vessel 1003 is under "Alda hf".
const before_role_rules = embed "old_data/before_role_rules/"

// Commit b47ca93 wrote this. Shares of 4 for vessel 1001 and 8.5 for 1004 are upheld, and one of 20
// for 1005 is waiting.
const before_transfers = embed "old_data/before_transfers/"

// The scene is given an admin's desk.
fn play_on_store(store: [(Str, [u8])], scene: fn(Desk)) {
  paths = store.map(((name, _)) => "data/{name}")
  play_on(List.filled_by(store.size, i => (paths[i][..], store[i].1)), () => {
    office = signed_in("admin")
    scene(Desk { office, id: office.send(Server.lists.all())[0].id })
  })
}

// The scene is given Bo too.
pub fn play_before_role_rules(scene: fn(Desk, TestClient)) {
  play_on_store(before_role_rules, desk => {
    // A scene's hashes are cheaper than the real ones, so Bo needs a new password.
    since = checkpoint()
    anonymous().send(Server.reset.send_link("bo@example.com"))
    anonymous().send(Server.reset.set_password(mailed_code("bo", since), "a-password"))
    scene(desk, signed_in("bo"))
  })
}

test "a list from before transfers gets the final figures that it would have had" with scenarios {
  play_on_store(before_transfers, desk => {
    expect desk.correction(1001).ruling?.reply == "So it is."
      and desk.correction(1005).ruling is none
    desk.decide(1005, :upheld)
    desk.finish()
    expect desk.kilograms() == [5_000, 31_250, 25_000, 10_625, 25_000, 3_125]
  })
}

test "a list from before transfers takes one" with scenarios {
  play_on_store(before_transfers, desk => {
    desk.lodge_transfer(desk.representative("eva", "Eyri ehf."), 2, 1004, 1005)
    desk.answer(desk.representative("dan", "Drangur ehf."), 1004, 1005)
    desk.decide_transfer(1004, 1005, :upheld)
    desk.decide(1005, :upheld)
    desk.finish()

    // There are 80 points and nobody at the cap, so each point gets 1,250 kg.
    expect desk.kilograms() == [5_000, 31_250, 25_000, 8_125, 27_500, 3_125]
  })
}
