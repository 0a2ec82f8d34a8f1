// What each side of a transfer can learn of the other, and what other owners can learn of either.
import calls { Edit, Seen }
import test_tabs { css }
import server/scenarios { Reply, TestClient, anonymous }
import server/two_worlds
import ../share/fleet { Transfer }
import ./helpers { Ending, Harbor, harbor, march }
import ./main { play }
import ./objections { Statement, Verdict }
import ./publishing { Closing }
import ./transfers { Ends, TransferObjection }
import ./deciding

// What's written about Eyri's purchase of 2 from Drangur, and whether Drangur objects as well.
data Story {
  grounds: Statement = "contract 17",
  to_buyer: Statement = "no signature",
  answer: Statement = "never paid",
  to_seller: Statement = "bank record accepted",
  has_objection: Bool = true,
  verdict: Verdict = :rejected,
}

// Returns the office's view of it.
fn Harbor.tell(self, story: Story) -> Reply {
  desk = @desk
  desk.lodge_transfer(@eyri, 2, 1004, 1005, grounds: story.grounds)
  desk.answer(@drangur, 1004, 1005, stance: :disputed, reasons: story.answer)
  seen = Seen.of(desk.transfer(desk.office, 1004, 1005))
  desk.office.send(
    Server.deciding.decide_transfer(seen, story.verdict, story.to_buyer, story.to_seller)
  )
  if story.has_objection {
    desk.lodge(@drangur, 1004, 15)
    desk.decide(1004, :rejected)
  }

  desk.office.post_call(Server.transfers.all(desk.id, Ends { buyer: 1005, seller: 1004 }))
}

// The outsiders aim each write at the transfer, with arguments that two_worlds couldn't make up.
fn Harbor.pry(self, outsiders: [TestClient]) {
  (id, vessels) = (@desk.id, @desk.sheet().figures.vessels().sorted_by(it => it.number))
  guess = Seen.of(TransferObjection {
    list_id: id,
    buyer: vessels[4],
    seller: vessels[3],
    amount: 2,
    grounds: none,
    stance: none,
    answer: none,
    wait_ends: none,
    ruling: none,
    reopened_at: none,
    is_live: true,
    may_decide: false,
  })

  for outsider in outsiders {
    for buyer in [1005, 1001] {
      transfer = Transfer { buyer, seller: 1004, amount: 12.5 }
      _ = outsider.post_call(Server.transfers.lodge(id, transfer, "Ours."))
    }

    _ = outsider.post_call(Server.transfers.amend(id, 1005, 1004, Edit.of("contract 17", "No.")))
    _ = outsider.post_call(Server.transfers.answer(guess, :agreed, "Yes."))
    _ = outsider.post_call(Server.transfers.all(id, Ends { buyer: 1005, seller: 1004 }))
    _ = outsider.post_call(Server.transfers.withdraw(guess))
    _ = outsider.post_call(Server.deciding.decide_transfer(guess, :upheld, "Yes.", "Yes."))
    _ = outsider.post_call(Server.deciding.reopen_transfer(guess))
    _ = outsider.post_call(Server.publishing.extend_deadline(id, march(9)))
    _ = outsider.post_call(Server.publishing.final(Seen.of(Closing { list_id: id, upheld: [] })))
  }
}

test "other owners never learn of a transfer that was rejected" with scenarios {
  set_time_limit(5m)
  ending = each(Ending.all)
  two_worlds.run(play, worlds => {
    it = harbor()
    outsiders = [it.alda, it.bara, anonymous()]
    _ = worlds.secretly(owner: it.eyri, outsiders: outsiders, () => it.tell(Story {}))
    it.desk.close(ending)
    it.pry(outsiders)
  })
}

test "other owners don't learn of an upheld transfer unless its list becomes final" with scenarios {
  set_time_limit(5m)
  ending = each(Ending.still_provisional, :withdrawn)
  two_worlds.run(play, worlds => {
    it = harbor()
    _ = worlds.secretly(owner: it.eyri, outsiders: [it.alda], () => it.tell(Story {
      verdict: :upheld,
    }))

    it.desk.close(ending)
    it.pry([it.alda])
  })
}

fn check_sides(hides_buyer: Bool, ending: Ending, verdict: Verdict) {
  told = Story { verdict }
  other = if hides_buyer {
    Story { ..told, grounds: "It was left to us.", to_buyer: "We have seen the will." }
  } else {
    Story { ..told, answer: "We changed our minds.", to_seller: "Too late.", has_objection: false }
  }

  two_worlds.run(play, worlds => {
    it = harbor()
    (owner, other_side) = if hides_buyer { (it.eyri, it.drangur) } else { (it.drangur, it.eyri) }
    _ = worlds.secretly_either(
      owner: owner,
      outsiders: [other_side, it.alda],
      () => it.tell(told),
      () => it.tell(other),
    )
    it.desk.close(ending)
    it.pry([other_side, it.alda])
  })
}

test "neither side learns what the other wrote, or was told" with scenarios {
  set_time_limit(5m)
  (ending, verdict) =
    each((Ending.still_provisional, Verdict.rejected), (Ending.final, Verdict.upheld))
  check_sides(hides_buyer: each(true, false), ending, verdict)
}

test "a buyer sees that it was disputed and rejected, and each side sees only its own texts"
    with scenarios, test_tabs {
  ending = each(Ending.all)
  play(() => {
    it = harbor()
    _ = it.tell(Story {})
    it.desk.close(ending)
    (buyers, sellers) =
      (it.eyri.open_tab("/lists/{it.desk.id}"), it.drangur.open_tab("/lists/{it.desk.id}"))
    expect buyers.is_visible("The seller disputes it") and buyers.is_visible("Rejected")
    expect buyers.texts(css("blockquote")) == ["contract 17", "no signature"]
    expect sellers.texts(css(".transfer blockquote")) == ["never paid", "bank record accepted"]
    expect not buyers.is_visible("Your objections") and not sellers.screen().contains("eva")
  })
}
