// Takes drawn fleets through the page and the server, and compares what's shown with the model.
import calls { Seen }
import test_tabs { BrowserTab, css, in_row }
import server/scenarios { TestClient }
import ../share/fleet { Amount, Entry, Transfer }
import ../share/on_paper { DrawnOwner, DrawnShare, Paper, entry }
import ../share/terms { AllowedCatch, Terms }
import ./account { joined, signed_in }
import ./helpers { Desk, draft_of, pass_deadline, rows }
import ./main { play }
import ./objections

type Fate = upheld | rejected | withdrawn | never_lodged

// Objections are decided in the order of their turns.
data Boat { owner: DrawnOwner, share: DrawnShare, asks: DrawnShare, fate: Fate, turn: u8 }
type Boats = List<Boat> where 3 <= it.size <= 6

// With four owners, the lowest always leaves a remainder, and the highest never holds anyone.
table Limit | percent: terms.Cap {
  third     | 33.33
  half      | 50
  fifth     | 20
  whole     | 100
}

data Case { allowed_catch: AllowedCatch, limit: Limit, boats: Boats }

fn Case.terms(self) -> Terms {
  Terms { ..helpers.cod, allowed_catch: @allowed_catch, cap: @limit.percent }
}

// The positions of the boats whose objections have one of these fates, in the order of their turns.
fn Case.with_fate(self, fates: [Fate]) -> List<Int> {
  List
    .filled_by(@boats.size, i => i)
    .filter(i => fates.has(@boats[i].fate) and @boats[i].asks.points() != @boats[i].share.points())
    .sorted_by(i => @boats[i].turn)
}

fn Case.entries(self, corrected: [Int]) -> List<Entry> {
  List.filled_by(@boats.size, i => {
    boat = @boats[i]
    entry(i, boat.owner, if corrected.has(i) { boat.asks.points() } else { boat.share.points() })
  })
}

fn Case.paper(self, corrected: [Int]) -> Paper { on_paper.on_paper(@terms(), @entries(corrected)) }

// Publishes the list and lodges the objections, by one person who acts for every owner. Returns
// none if the list gives nobody anything, once it has seen that refused.
fn Case.contest(self) -> (Desk, TestClient)? {
  desk = draft_of(signed_in("admin"), @terms(), @entries([]))
  if @paper([]).unassigned == @allowed_catch {
    expect desk.publish() fails e and e.message.contains("nothing to publish")
    return none
  }

  desk.publish()
  agent = joined("ann")
  for total in @paper([]).totals { desk.appoint("ann", total.owner) }

  for i in @with_fate([:upheld, :rejected, :withdrawn]) {
    desk.lodge(agent, i + 1, @boats[i].asks.points())
  }

  for it in agent.send(Server.objections.all(desk.id)) {
    if @boats[it.vessel.number - 1].fate is :withdrawn {
      agent.send(Server.objections.withdraw(Seen.of(it)))
    }
  }

  (desk, agent)
}

fn signed(kg: Int) -> Text {
  sign = if kg > 0 { "+" } else if kg < 0 { "−" } else { "" }
  "{sign}{kg.abs().with_commas()}"
}

fn move_cells(before: Int, after: Int) -> Text {
  "{before.with_commas()} | {after.with_commas()} | {signed(after - before)}"
}

table cap_note(was_capped: Bool, is_capped: Bool) -> Str {
  false | false => ""
  false | true  => " reaches the cap"
  true  | true  => " stays at the cap"
  true  | false => " leaves the cap"
}

// Expects that the table of changes on this screen goes from one set of figures to the other.
fn Case.check_changes(self, tab: BrowserTab, before: Paper, after: Paper) {
  by_owner = List.filled_by(before.totals.size, i => {
    (was, now) = (before.totals[i], after.totals[i])
    "{was.owner}{cap_note(was.is_capped, now.is_capped)} | {move_cells(was.kg, now.kg)}"
  })

  tab.click("By owner")
  expect rows(tab, "Changes").sorted() == by_owner.sorted()

  by_vessel = List.filled_by(
    @boats.size,
    i => "Vessel {i + 1} {@boats[i].owner.name} | {move_cells(before.kilograms[i], after.kilograms[i])}",
  )
  tab.click("By vessel")
  expect rows(tab, "Changes").sorted() == by_vessel
}

fn Case.check_previews(self) {
  (desk, _) = @contest() else return
  upheld = @with_fate([:upheld])
  (provisional, final) = (@paper([]), @paper(upheld))
  docket: Text = "/lists/{desk.id}?tab=objections"

  // The officer tries them before deciding anything.
  tab = desk.office.open_tab(docket)
  for i in upheld {
    tab.click(in_row("Vessel {i + 1}", css("input[type=checkbox]")))
  }

  if not upheld.is_empty() { @check_changes(tab, provisional, final) }

  // Each review counts those that have been upheld so far, and none that were rejected.
  var so_far = List<Int>()
  for i in @with_fate([:upheld, :rejected]) {
    tab.visit("/lists/{desk.id}/objections/{i + 1}")
    @check_changes(tab, @paper(so_far), @paper(so_far + [i]))
    tab.type("Your reasons, for the owner", "We checked.")
    tab.click(if upheld.has(i) { "Uphold" } else { "Reject" })
    if upheld.has(i) { so_far.push(i) }
  }

  pass_deadline()
  tab.visit(docket)
  if not upheld.is_empty() { @check_changes(tab, provisional, final) }
  previewed = tab.texts(css(".impact-summary")).first() else "No owner's total changes."
  tab.click("Publish final list")
  expect tab.has_text(css("dialog"), previewed)
  tab.click("Publish")

  expect desk.kilograms() == final.kilograms and desk.sheet().figures.unassigned == final.unassigned
  tab.click("What changed")
  if not upheld.is_empty() { @check_changes(tab, provisional, final) }
}

// Two objections take Alda off the cap and Bára onto it. A rejected one would have moved everyone.
const busy = Case {
  allowed_catch: 100_003,
  limit: :third,
  boats: [
    Boat { owner: :alda, share: :small(6), asks: :small(0), fate: :upheld, turn: 3 },
    Boat { owner: :bara, share: :small(2), asks: :small(6), fate: :upheld, turn: 1 },
    Boat { owner: :drangur, share: :small(2), asks: :small(5), fate: :rejected, turn: 2 },
    Boat { owner: :alda, share: :small(1), asks: :small(4), fate: :withdrawn, turn: 0 },
    Boat { owner: :eyri, share: :small(2), asks: :any(2.5), fate: :upheld, turn: 0 },
    Boat { owner: :bara, share: :small(1), asks: :small(1), fate: :never_lodged, turn: 0 },
  ],
}

test "the officer's previews are what the final list then gives" (case: Case)
    with scenarios, test_tabs {
  set_time_limit(5m)
  play(() => case.check_previews())
}

test "the previews are right where owners reach and leave the cap" with scenarios, test_tabs {
  play(() => busy.check_previews())
}

// ## An owner's account of their figures

// The first and the last cell of each row, which are a vessel and a change of kilograms.
fn ends(table_rows: [Text]) -> List<(Text, Text)> {
  table_rows.map(row => {
    cells = row.split_text(" | ").list()
    (Text(cells[0]), Text(cells[cells.size - 1]))
  })
}

// A final list shows one owner at a time, and has no choice for someone with just one.
fn go_to_owner(tab: BrowserTab, owner: Str) {
  if tab.count(css(".owner-choice")) > 0 { tab.type(css(".owner-choice select"), owner) }
}

fn Case.check_account(self, tab: BrowserTab, owner: Str) {
  upheld = @with_fate([:upheld]).sorted()
  (provisional, final) = (@paper([]), @paper(upheld))
  (before, after) = (provisional.total(owner), final.total(owner))
  section: Text = "[aria-label=\"{owner}\"]"
  go_to_owner(tab, owner)

  headline = tab.texts(css("{section} .headline hgroup > *"))
  expect headline[1] == "{after.with_commas()} kg"
  movement: Text = if after == before {
    "The same as on the provisional list."
  } else {
    direction = if after > before { "Up" } else { "Down" }
    "{direction} {(after - before).abs().with_commas()} kg from the provisional {before.with_commas()} kg."
  }

  expect headline[2].starts_with(movement)

  by_shares = on_paper.on_paper(Terms { ..@terms(), cap: 100 }, @entries(upheld)).total(owner)
  expect tab.texts(css("{section} .headline dd"))
    == ["{by_shares.with_commas()} kg", "{signed(after - by_shares)} kg"]

  // The words have to be as true as the figures.
  is_capped = final.totals.any(it => it.owner == owner and it.is_capped)
  expect headline[2].contains("cap holds your total") == is_capped
  expect headline[2].contains("Your shares would give you more")
    == (is_capped and by_shares > after)
  expect tab.texts(css("{section} .headline dt"))[1].contains("passed on")
    == (is_capped and by_shares > after and final.unassigned == 0)

  own = List.filled_by(@boats.size, i => i).filter(i => @boats[i].owner.name == owner)
  vessel_rows = rows(tab, "Your vessels", within: section)
  expect vessel_rows.size == own.size
  for at, i in own {
    expect vessel_rows[at].starts_with("Vessel {i + 1} | ")
    expect vessel_rows[at].ends_with(
      " | {move_cells(provisional.kilograms[i], final.kilograms[i])}"
    )
  }

  // Each upheld objection has a row, with what it would have done alone. No other has one.
  effects = upheld.map(i => (i, @paper([i]).total(owner) - before))
  expect ends(rows(tab, "Corrected shares", within: section)).sorted()
    == effects.map(((i, kg)) => ("Vessel {i + 1}", signed(kg)))

  // The rows and the rest add up to the move, and a lone correction explains all of it.
  rest = after - before - effects.sum(((_, kg)) => kg)
  in_all: Text = "{signed(after - before)} kg"
  reckoning = tab.texts(css("{section} .reckoning dd"))
  if upheld.is_empty() {
    expect reckoning.is_empty() and after == before
  } else if upheld.size == 1 or rest == 0 {
    expect reckoning == [in_all]
  } else {
    expect reckoning == ["{signed(rest)} kg", in_all]
  }
}

fn Case.check_accounts(self) {
  (desk, agent) = @contest() else return
  for i in @with_fate([:upheld, :rejected]) {
    desk.decide(i + 1, if @boats[i].fate is :upheld { :upheld } else { :rejected })
  }

  desk.finish()

  totals = @paper(@with_fate([:upheld])).totals
  tab = agent.open_tab("/")
  expect tab.texts(css(".own dd")) == totals.map(it => "{it.kg.with_commas()} kg")
  tab.click("Cod 2027/28")
  for total in totals { @check_account(tab, total.owner) }
}

test "each owner's account of why their total moved is right" (case: Case)
    with scenarios, test_tabs {
  set_time_limit(5m)
  play(() => case.check_accounts())
}

test "the accounts are right where owners reach and leave the cap" with scenarios, test_tabs {
  limit = each(Limit.all)
  play(() => Case { ..busy, limit }.check_accounts())
}

// With no cap, Alda's 0.49 kg would be rounded up. The cap makes that 0.5, which loses a tie.
test "an owner who loses a spare kilogram isn't told that it came from those over the cap"
    with scenarios, test_tabs {
  boats = [(DrawnOwner.eyri, 21), (:drangur, 29), (:alda, 7)].map(((owner, points)) => Boat {
    owner,
    share: :any(fleet.Points(points)),
    asks: :small(0),
    fate: :never_lodged,
    turn: 0,
  })

  play(() => {
    (desk, agent) =
      Case { allowed_catch: 4, limit: :half, boats }.contest() else panic("it has shares")
    tab = agent.open_tab("/lists/{desk.id}")
    expect tab.texts(css("[aria-label=alda] .headline dl div > *"))
      == ["By your shares alone", "1 kg", "From rounding", "−1 kg"]
  })
}

// ## Transfers

// The buyer and the seller are positions among the boats, counted round and round.
data Sale { buyer: u8, seller: u8, amount: DrawnShare, is_upheld: Bool }
type Sales = List<Sale> where 1 <= it.size <= 4

// Those that may be lodged. An amount that's too large is cut to the seller's share.
fn Case.lodgeable(self, sales: [Sale]) -> List<(Transfer, Bool)> {
  var found = List<(Transfer, Bool)>()
  for sale in sales {
    (buyer, seller) = (Int(sale.buyer) % @boats.size, Int(sale.seller) % @boats.size)
    amount = Amount.of(min(sale.amount.points(), @boats[seller].share.points())) else continue
    is_repeat = found.any(((it, _)) => it.buyer == buyer + 1 and it.seller == seller + 1)
    if buyer != seller and not is_repeat and @boats[buyer].share.points() + amount <= 1_000_000 {
      found.push((Transfer { buyer: buyer + 1, seller: seller + 1, amount }, sale.is_upheld))
    }
  }

  found
}

// Returns none if they clash.
fn Case.paper_with(self, corrected: [Int], transfers: [Transfer]) -> Paper? {
  on_paper.on_paper(@terms(), try on_paper.transferred(@entries(corrected), transfers))
}

fn Case.check_transfers(self, sales: [Sale]) {
  (desk, agent) = @contest() else return
  (provisional, corrected) = (@paper([]), @with_fate([:upheld]))
  for i in @with_fate([:upheld, :rejected]) {
    desk.decide(i + 1, if corrected.has(i) { :upheld } else { :rejected })
  }

  tab = desk.office.open_tab("/")
  var upheld = List<Transfer>()
  for (it, is_upheld) in @lodgeable(sales) {
    desk.lodge_transfer(agent, it.amount, it.seller, it.buyer)
    if @boats[it.buyer - 1].owner != @boats[it.seller - 1].owner {
      desk.answer(agent, it.seller, it.buyer)
    }

    tab.visit("/lists/{desk.id}/transfers/{it.buyer}/{it.seller}")
    if @paper_with(corrected, upheld + [it]) is some(with_it) {
      @check_changes(tab, @paper_with(corrected, upheld) else provisional, with_it)
    } else {
      expect rows(tab, "Changes").is_empty() and tab.screen().contains("With it, they can't")
    }

    desk.decide_transfer(it.seller, it.buyer, if is_upheld { :upheld } else { :rejected })
    if is_upheld { upheld.push(it) }
  }

  pass_deadline()
  tab.visit("/lists/{desk.id}?tab=objections")
  final = @paper_with(corrected, upheld) else {
    clashes = tab.texts(css(".clashes li"))
    for i, share in on_paper.shares_after(@entries(corrected), upheld) {
      expect clashes.any(it => it.contains("({i + 1})")) == (share < 0 or share > 1_000_000)
    }

    expect desk.publish_final() fails e and e.message.starts_with(clashes.join(" "))
    return
  }

  if not upheld.is_empty() { @check_changes(tab, provisional, final) }
  tab.click("Publish final list")
  tab.click("Publish")
  expect desk.kilograms() == final.kilograms

  // Each owner has a row for each upheld objection of either kind, with what it would do alone.
  owners_tab = agent.open_tab("/lists/{desk.id}")
  for total in provisional.totals {
    section: Text = "[aria-label=\"{total.owner}\"]"
    go_to_owner(owners_tab, total.owner)
    expect ends(rows(owners_tab, "Corrected shares", within: section)).sorted()
      == corrected.sorted()
        .map(i => ("Vessel {i + 1}", signed(@paper([i]).total(total.owner) - total.kg)))
    expect ends(rows(owners_tab, "Transfers", within: section)).map(((_, effect)) => effect)
      == upheld.sorted_by(it => (it.buyer, it.seller)).map(it => {
        alone = @paper_with([], [it]) else panic("one alone can't clash")
        signed(alone.total(total.owner) - total.kg)
      })
  }
}

test "with transfers, the reviews, the final list and the accounts are as on paper" (
  case: Case,
  sales: Sales,
) with scenarios, test_tabs {
  set_time_limit(5m)
  play(() => case.check_transfers(sales))
}

// The first boat's share is corrected to 0, so it can only sell what it has bought.
test "transfers are as on paper where one clashes with a correction, and another makes up for it"
    with scenarios, test_tabs {
  sales = [
    Sale { buyer: 2, seller: 0, amount: :small(2), is_upheld: true },
    Sale { buyer: 0, seller: 1, amount: :small(2), is_upheld: each(true, false) },
    Sale { buyer: 5, seller: 1, amount: :any(0.5), is_upheld: true },
  ]
  play(() => busy.check_transfers(sales))
}
