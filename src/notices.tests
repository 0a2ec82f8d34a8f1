import server/scenarios { Checkpoint, checkpoint, kill, last_as_reply, start, wait }
import ./helpers { Harbor, drafted, harbor, march, news, pass_deadline, published }
import ./account { joined }
import ./main { play }
import ./publishing
import ./objections

fn subjects(since: Checkpoint, name: Str) -> List<Text> {
  since.outgoing_calls("MAIL {name}@example.com").map(call => call.header("subject"))
}

test "each representative is told of each step once, and only of their own objections"
    with scenarios {
  play(() => {
    desk = drafted()
    (bo, _, _) = (
      desk.representative("bo", "Bára ehf."),
      desk.representative("ann", "Alda hf."),
      joined("sam"),
    )
    desk.appoint("ann", "Eyri ehf.")
    since = checkpoint()
    desk.publish()
    wait(5s)
    expect last_as_reply(since.outgoing_calls("MAIL ann@example.com")).body.lines()[..3] == [
      "Check your vessels' shares. You may object until 2027-03-02 at 12:00, Icelandic time.",
      "",
      "https://app.example/lists/{desk.id}",
    ]

    desk.lodge(bo, 1002, 30)
    desk.decide(1002, :upheld)
    pass_deadline()
    wait(5s)
    desk.publish_final()
    wait(5s)
    (first, last) =
      ("Cod 2027/28: the provisional list is out", "Cod 2027/28: the final list is out")
    expect subjects(since, "bo") == [first, "Cod 2027/28: your objection has been decided", last]
    expect subjects(since, "ann") == [first, last] and subjects(since, "sam").is_empty()
    for private in ["A transfer was never recorded", "We checked the register"] {
      expect since.places_reached(private).is_empty()
    }
  })
}

test "a notice is still sent if the server is killed straight after the change" with scenarios {
  play(() => {
    desk = published()
    (_, since) = (desk.representative("bo", "Bára ehf."), checkpoint())
    desk.office.send(Server.publishing.extend_deadline(desk.id, march(9)))
    kill()
    start([])
    wait(1m)
    expect subjects(since, "bo").has("Cod 2027/28: there is more time to object")
  })
}

test "a seller is mailed at each step of a transfer, with no amount, verdict or text"
    with scenarios {
  verdict = each(objections.Verdict.all)
  play(() => {
    Harbor { desk, drangur, eyri, .. } = harbor()
    since = checkpoint()
    desk.lodge_transfer(eyri, 2.75, 1004, 1005)
    desk.withdraw_transfer(eyri, 1004, 1005)
    desk.lodge_transfer(eyri, 2.75, 1004, 1005)
    desk.answer(drangur, 1004, 1005, stance: :disputed, reasons: "never paid")
    desk.decide_transfer(1004, 1005, verdict)
    desk.reopen_transfer(1004, 1005)
    wait(5s)

    steps = ["lodged", "withdrawn", "lodged", "decided", "reopened"]
    expect subjects(since, "dan") == steps.map(step => "Cod 2027/28: a transfer has been {step}")
    lodged = "An objection asks for share to be moved from Dögg to Elding. The seller may agree or dispute it. The office needn't wait for that after 2027-03-08 at 09:00, Icelandic time."
    expect news(since, "dan") == [
      lodged,
      "The transfer from Dögg to Elding has been withdrawn.",
      lodged,
      "The office has decided the transfer from Dögg to Elding.",
      "The office will decide the transfer from Dögg to Elding again.",
    ]
    expect news(since, "eva") == news(since, "dan")[3..]
    expect news(since, "ann").is_empty() and news(since, "bo").is_empty()
    for private in ["2.75", "contract 17", "never paid", "no signature", "bank record"] {
      expect since.places_reached(private).is_empty()
    }
  })
}
