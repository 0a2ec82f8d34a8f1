import server/scenarios { Checkpoint, checkpoint, kill, last_as_reply, start, wait }
import ./helpers { drafted, march, pass_deadline, published }
import ./account { joined }
import ./main { play }
import ./publishing
import ./representatives

fn subjects(since: Checkpoint, name: Str) -> List<Text> {
  since.outgoing_calls("MAIL {name}@example.com").map(call => call.header("subject"))
}

test "each representative is told of each step once, and only of their own objections"
    with scenarios {
  play(() => {
    desk = drafted()
    (bo, _, _) = (
      desk.representative("bo", "Bára ehf."),
      desk.representative("ann", "Alda hf."),
      joined("sam"),
    )
    desk.office.send(
      Server.representatives.add(desk.owner_id("Eyri ehf."), "Ann", "ann@example.com")
    )
    since = checkpoint()
    desk.publish()
    wait(5s)
    expect last_as_reply(since.outgoing_calls("MAIL ann@example.com")).body.lines()[..3] == [
      "Check your vessels' shares. You may object until 2027-03-02 at 12:00, Icelandic time.",
      "",
      "https://app.example/lists/{desk.id}",
    ]

    desk.lodge(bo, 1002, 30)
    desk.decide(1002, :upheld)
    pass_deadline()
    wait(5s)
    desk.publish_final()
    wait(5s)
    (first, last) =
      ("Cod 2027/28: the provisional list is out", "Cod 2027/28: the final list is out")
    expect subjects(since, "bo") == [first, "Cod 2027/28: your objection has been decided", last]
    expect subjects(since, "ann") == [first, last] and subjects(since, "sam").is_empty()
    for private in ["A transfer was never recorded", "We checked the register"] {
      expect since.places_reached(private).is_empty()
    }
  })
}

test "a notice is still sent if the server is killed straight after the change" with scenarios {
  play(() => {
    desk = published()
    (_, since) = (desk.representative("bo", "Bára ehf."), checkpoint())
    desk.office.send(Server.publishing.extend_deadline(desk.id, march(9)))
    kill()
    start([])
    wait(1m)
    expect subjects(since, "bo").has("Cod 2027/28: there is more time to object")
  })
}
