// Scenes that start on data which today's rules wouldn't have let anyone save.
//
// earlier_data/ is the store that the build of commit 0005de8 wrote, less its padding. It has the
// helpers' list, published until noon on 2 March, but with vessel 1003 under "Alda hf". Bo was
// named to act for Bára ehf., and was then made an officer.
import server/scenarios { TestClient, anonymous, checkpoint }
import ./account { mailed_code, signed_in }
import ./helpers { Desk }
import ./main { play_on }
import ./lists
import ./reset

const header: [u8] = embed "earlier_data/state.0"
const changes: [u8] = embed "earlier_data/state.1"
const end: [u8] = embed "earlier_data/state.end"

// The scene is given an admin's desk, and Bo.
pub fn play_on_earlier_data(scene: fn(Desk, TestClient)) {
  play_on([("data/state.0", header), ("data/state.1", changes), ("data/state.end", end)], () => {
    // A scene's hashes are cheaper than the real ones, so Bo needs a new password.
    since = checkpoint()
    anonymous().send(Server.reset.send_link("bo@example.com"))
    anonymous().send(Server.reset.set_password(mailed_code("bo", since), "a-password"))
    office = signed_in("admin")
    scene(Desk { office, id: office.send(Server.lists.all())[0].id }, signed_in("bo"))
  })
}
