// What other owners can learn of an objection once its list is final or withdrawn. access.tests has
// the time while it's provisional.
import calls { Edit, Seen }
import server/scenarios { Checkpoint, TestClient, anonymous, checkpoint, wait }
import server/two_worlds
import ../share/fleet { Correction, Owner, Vessel }
import ./account { joined }
import ./helpers { Desk, Ending, cod_fleet, draft_of, march, next_years_cod, plea, published }
import ./main { play }
import ./objections { CorrectionObjection, Plea, Statement, Verdict }
import ./publishing { Closing }
import ./deciding

// Bo acts for the owner who has the secret. Ann's own objection is upheld, so that her figures
// move.
data Parties { desk: Desk, bo: TestClient, ann: TestClient, sam: TestClient }

fn parties() -> Parties {
  desk = published()
  (bo, ann) = (desk.representative("bo", "Bára ehf."), desk.representative("ann", "Alda hf."))
  desk.lodge(ann, 1001, 4)
  desk.decide(1001, :upheld)
  Parties { desk, bo, ann, sam: joined("sam") }
}

fn Parties.outsiders(self) -> List<TestClient> { [@ann, @sam, anonymous()] }

// Returns Bo's view of it.
fn Parties.object(
  self,
  verdict: Verdict?,
  grounds: Statement = "It's wrong.",
  reply: Statement = "We checked.",
) -> scenarios.Reply {
  @bo.send(Server.objections.lodge(@desk.id, 1002, Plea { share: 30, grounds }))
  if verdict is some(given) {
    @desk.office.send(Server.deciding.decide(Seen.of(@desk.correction(1002)), given, reply))
  }

  @bo.post_call(Server.objections.all(@desk.id))
}

fn Parties.withdraw_objections(self) {
  for objection in @bo.send(Server.objections.all(@desk.id)) {
    @bo.send(Server.objections.withdraw(Seen.of(objection)))
  }
}

// The outsiders aim each write at the secret, with arguments that two_worlds couldn't make up. A
// later list is published too, in case its id counts what came before.
fn Parties.pry(self) {
  id = @desk.id
  owner = Owner { id: @desk.owner_id("Bára ehf."), name: "Bára ehf." }
  guess = Seen.of(CorrectionObjection {
    ..@desk.correction(1001),
    vessel: Vessel { number: 1002, name: "Björg", owner, share: 25 },
    plea: plea(30),
  })

  closing = Closing { list_id: id, upheld: [Correction { number: 1001, share: 4 }] }
  for outsider in @outsiders() {
    _ = outsider.post_call(Server.objections.lodge(id, 1002, plea(1)))
    _ = outsider.post_call(Server.objections.amend(id, 1002, Edit.of(plea(30), plea(1))))
    _ = outsider.post_call(Server.objections.withdraw(guess))
    _ = outsider.post_call(Server.deciding.decide(guess, :upheld, "Fine."))
    _ = outsider.post_call(Server.deciding.reopen(guess))
    _ = outsider.post_call(Server.publishing.extend_deadline(id, march(9)))
    _ = outsider.post_call(Server.publishing.final(Seen.of(closing)))
  }

  next = draft_of(@desk.office, next_years_cod, cod_fleet)
  next.office.send(Server.publishing.provisional(Seen.of(next.sheet().version), march(9)))
}

fn check_is_hidden(ending: Ending, secret: concurrent fn(Parties) -> scenarios.Reply) {
  two_worlds.run(play, worlds => {
    it = parties()
    _ = worlds.secretly(owner: it.bo, outsiders: it.outsiders(), () => secret(it))
    it.desk.close(ending)
    it.pry()
  })
}

test "other owners never learn of an objection that was rejected" with scenarios {
  set_time_limit(5m)
  check_is_hidden(each(Ending.final, :withdrawn), it => it.object(:rejected))
}

test "other owners never learn of an objection that was withdrawn" with scenarios {
  set_time_limit(5m)
  ending = each(Ending.final, :withdrawn)
  two_worlds.run(play, worlds => {
    it = parties()
    _ = worlds.secretly(owner: it.bo, outsiders: it.outsiders(), () => it.object(none))
    it.withdraw_objections()
    it.desk.close(ending)
    it.pry()
  })
}

test "a withdrawn list doesn't show an objection that was waiting, or even upheld" with scenarios {
  set_time_limit(5m)
  verdict: Verdict? = each(none, some(Verdict.upheld))
  check_is_hidden(:withdrawn, it => it.object(verdict))
}

test "a final list shows an upheld share, but nothing of the grounds or the reply" with scenarios {
  set_time_limit(5m)
  two_worlds.run(play, worlds => {
    it = parties()
    _ = worlds.secretly_either(
      owner: it.bo,
      outsiders: it.outsiders(),
      () => it.object(:upheld, grounds: "We bought it.", reply: "So you did."),
      () => it.object(
        :upheld,
        grounds: "It was left to us in a will.",
        reply: "We have seen the will.",
      ),
    )
    it.desk.close(:final)
    it.pry()
  })
}

fn mail_to_ann(since: Checkpoint) -> List<(Text, Text)> {
  since.outgoing_calls("MAIL ann@example.com")
    .map(call => (call.header("subject"), Text(call.body.lines()[0])))
}

// two_worlds doesn't compare mail.
test "another owner's mail says nothing of an objection, and its text reaches no mail or log"
    with scenarios {
  (ending, subject, news) = each(
    (Ending.final, "the final list is out", "See how your figures moved."),
    (Ending.withdrawn, "the list has been withdrawn", "A vessel was left out."),
  )
  verdict = each(Verdict.upheld, :rejected)
  play(() => {
    it = parties()
    wait(5s)
    since = checkpoint()
    _ = it.object(none)
    it.withdraw_objections()
    _ = it.object(verdict)
    it.desk.reopen(1002)
    it.desk.decide(1002, verdict)
    wait(5s)
    it.desk.close(ending)
    wait(5s)
    expect mail_to_ann(since) == [("Cod 2027/28: {subject}", Text(news))]
    for text in ["It's wrong.", "We checked"] { expect since.places_reached(text).is_empty() }
  })
}
