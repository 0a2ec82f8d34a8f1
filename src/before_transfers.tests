// data_before_transfers/ is the store that the build of commit b47ca93 wrote, less its padding. It
// has the helpers' list, published until noon on 2 March. Shares of 4 for vessel 1001 and 8.5 for
// 1004 are upheld, and one of 20 for 1005 is waiting.
import server/scenarios
import ./account { signed_in }
import ./helpers { Desk }
import ./main { play_on }
import ./lists

const header: [u8] = embed "data_before_transfers/state.0"
const changes: [u8] = embed "data_before_transfers/state.1"
const end: [u8] = embed "data_before_transfers/state.end"

fn play_on_saved_list(scene: fn(Desk)) {
  play_on([("data/state.0", header), ("data/state.1", changes), ("data/state.end", end)], () => {
    office = signed_in("admin")
    scene(Desk { office, id: office.send(Server.lists.all())[0].id })
  })
}

test "a list from before transfers gets the final figures that it would have had" with scenarios {
  play_on_saved_list(desk => {
    expect desk.correction(1001).ruling?.reply == "So it is."
      and desk.correction(1005).ruling is none
    desk.decide(1005, :upheld)
    desk.finish()
    expect desk.kilograms() == [5_000, 31_250, 25_000, 10_625, 25_000, 3_125]
  })
}

test "a list from before transfers takes one" with scenarios {
  play_on_saved_list(desk => {
    desk.lodge_transfer(desk.representative("eva", "Eyri ehf."), 2, 1004, 1005)
    desk.answer(desk.representative("dan", "Drangur ehf."), 1004, 1005)
    desk.decide_transfer(1004, 1005, :upheld)
    desk.decide(1005, :upheld)
    desk.finish()

    // There are 80 points and nobody at the cap, so each point gets 1,250 kg.
    expect desk.kilograms() == [5_000, 31_250, 25_000, 8_125, 27_500, 3_125]
  })
}
