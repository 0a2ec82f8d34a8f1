// What the scenes share: a small list whose figures can be worked out by hand.
import calls { Edit, Seen }
import test_tabs { BrowserTab, css }
import time
import server/scenarios { Checkpoint, TestClient, checkpoint, move_clock }
import ../share/fleet { Amount, Correction, Entry, Name, Share, Transfer, VesselNumber }
import ../share/terms { Cap, Terms }
import ./account { code_mailed_to, joined, signed_in }
import ./lists { Sheet }
import ./objections { CorrectionObjection, Plea, Statement, Verdict }
import ./owners
import ./publishing { Closing }
import ./representatives
import ./transfers { Ends, Stance, TransferObjection }
import ./vessels
import ./deciding

pub const cod = Terms { species: "Cod", year: 2027, allowed_catch: 100_000, cap: 35 }
pub const next_years_cod = Terms { ..cod, year: 2028 }

// Alda has half of the shares, so the cap holds it at 35,000 kg. The other three divide 65,000 kg,
// which is 1,300 kg for each point of share.
pub const cod_fleet: List<Entry> = [
  Entry { number: 1001, name: "Ásdís", owner: "Alda hf.", share: 30 },
  Entry { number: 1002, name: "Björg", owner: "Bára ehf.", share: 25 },
  Entry { number: 1003, name: "Arnar", owner: "Alda hf.", share: 20 },
  Entry { number: 1004, name: "Dögg", owner: "Drangur ehf.", share: 12.5 },
  Entry { number: 1005, name: "Elding", owner: "Eyri ehf.", share: 10 },
  Entry { number: 1006, name: "Dagur", owner: "Drangur ehf.", share: 2.5 },
]

// That fleet's kilograms, and what they'd be if Alda's second vessel had a cap of its own.
pub const with_one_cap: List<Int> = [21_000, 32_500, 14_000, 16_250, 13_000, 3_250]
pub const with_two_caps: List<Int> = [30_000, 25_000, 20_000, 12_500, 10_000, 2_500]

// ## The clock

// A scene starts on 1 March 2027, just after 09:00, and this is noon on that day of the month.
pub fn march(day: Int) -> Moment {
  time.parse("2027-03-{day.zero_pad(2)}T12:00:00Z") else panic("March has no such day")
}

// Moves the clock on to this hour of a day in March.
pub fn skip_to(day: Int, hour: Int) { move_clock(march(day) + 1h * (hour - 12) - Clock.now()) }

pub fn pass_deadline() { move_clock(27h) }

// ## A list, from its draft to its end

// An officer, and the list that they're working on.
pub data Desk { office: TestClient, id: Text }

pub fn draft_of(office: TestClient, terms: Terms, entries: List<Entry>) -> Desk {
  id = office.send(Server.lists.create(terms))
  office.send(Server.vessels.add_all(id, entries))
  Desk { office, id }
}

pub fn drafted() -> Desk { draft_of(signed_in("admin"), cod, cod_fleet) }

pub fn Desk.set_cap(self, cap: Cap) {
  _ = @office.send(Server.lists.change_terms(@id, Edit.of(cod, Terms { ..cod, cap })))
}

// Owners may object to this list until noon on 2 March.
pub fn published() -> Desk {
  desk = drafted()
  desk.publish()
  desk
}

pub fn Desk.publish(self) {
  @office.send(Server.publishing.provisional(Seen.of(@sheet().version), march(2)))
}

// What an officer's page would send to publish the final list now.
pub fn Desk.closing(self) -> Seen<Closing> {
  upheld = @office.send(Server.objections.all(@id)).filter(it => it.ruling?.verdict == :upheld)
  corrections = upheld.map(it => Correction { number: it.vessel.number, share: it.plea.share })
  transfers = @transfers(@office)
    .filter(it => it.ruling?.verdict == :upheld)
    .map(it => Transfer { buyer: it.buyer.number, seller: it.seller.number, amount: it.amount })
  Seen.of(Closing { list_id: @id, upheld: corrections, transfers })
}

pub fn Desk.publish_final(self) { @office.send(Server.publishing.final(@closing())) }

pub fn Desk.finish(self) {
  pass_deadline()
  @publish_final()
}

pub type Ending = still_provisional | final | withdrawn

pub fn Desk.close(self, ending: Ending) {
  match ending {
    :still_provisional => {}
    :final => @finish()
    :withdrawn => @office.send(Server.publishing.withdraw(@id, "A vessel was left out."))
  }
}

pub fn Desk.sheet(self) -> Sheet { @office.send(Server.lists.one(@id)) }

// Each vessel's kilograms, in the order of their numbers.
pub fn Desk.kilograms(self) -> List<Int> {
  @sheet().figures.quotas().sorted_by(quota => quota.vessel.number).map(quota => quota.kg)
}

pub fn Desk.shares(self) -> List<Share> {
  @sheet().figures.vessels().sorted_by(vessel => vessel.number).map(vessel => vessel.share)
}

// ## Owners and their representatives

pub fn Desk.owner_id(self, owner: Str) -> Text {
  register = @office.send(Server.owners.all())
  copy (register.first_where(it => it.name == owner) else panic("no such owner")).id
}

pub fn Desk.rename(self, owner: Name, to: Name) {
  _ = @office.send(Server.owners.rename(@owner_id(owner), Edit.of(owner, to)))
}

// Names someone to act for this owner, whether or not they have an account or other owners.
pub fn Desk.appoint(self, name: Str, owner: Str) {
  @office.send(Server.representatives.add(@owner_id(owner), name, "{name}@example.com"))
}

// Someone who joins, and whom the office then names to act for this owner.
pub fn Desk.representative(self, name: Str, owner: Str) -> TestClient {
  member = joined(name)
  @appoint(name, owner)
  member
}

// Names someone who has no account to act for this owner. Returns the code in their invitation.
pub fn Desk.invite(self, name: Str, email: Str, owner: Str) -> Text {
  since = checkpoint()
  @office.send(Server.representatives.add(@owner_id(owner), name, email))
  code_mailed_to(email, since)
}

// A published list, and a representative for each of its owners.
pub data Harbor {
  desk: Desk,
  alda: TestClient,
  bara: TestClient,
  drangur: TestClient,
  eyri: TestClient,
}

pub fn harbor() -> Harbor {
  desk = published()
  Harbor {
    desk,
    alda: desk.representative("ann", "Alda hf."),
    bara: desk.representative("bo", "Bára ehf."),
    drangur: desk.representative("dan", "Drangur ehf."),
    eyri: desk.representative("eva", "Eyri ehf."),
  }
}

// ## Corrections

pub fn plea(share: Share) -> Plea { Plea { share, grounds: "A transfer was never recorded." } }

pub fn Desk.lodge(self, member: TestClient, number: VesselNumber, share: Share) {
  member.send(Server.objections.lodge(@id, number, plea(share)))
}

// The correction of this vessel's share, as the office sees it now.
pub fn Desk.correction(self, number: Int) -> CorrectionObjection {
  all = @office.send(Server.objections.all(@id))
  copy (all.first_where(it => it.vessel.number == number) else panic("no such correction"))
}

pub fn Desk.decide(self, number: Int, verdict: Verdict) {
  @office.send(
    Server.deciding.decide(Seen.of(@correction(number)), verdict, "We checked the register.")
  )
}

pub fn Desk.reopen(self, number: Int) {
  @office.send(Server.deciding.reopen(Seen.of(@correction(number))))
}

// ## Transfers

pub fn Desk.lodge_transfer(
  self,
  member: TestClient,
  amount: Amount,
  seller: VesselNumber,
  buyer: VesselNumber,
  grounds: Statement = "contract 17",
) {
  member.send(Server.transfers.lodge(@id, Transfer { buyer, seller, amount }, grounds))
}

pub fn Desk.transfers(self, reader: TestClient) -> List<TransferObjection> {
  reader.send(Server.transfers.all(@id, none))
}

// The transfer between these vessels, as this person sees it now.
pub fn Desk.transfer(self, reader: TestClient, seller: Int, buyer: Int) -> TransferObjection {
  all = reader.send(Server.transfers.all(@id, Ends { buyer, seller }))
  copy (all.first_where(it => it.seller.number == seller and it.buyer.number == buyer)
    else panic("no such transfer"))
}

pub fn Desk.answer(
  self,
  member: TestClient,
  seller: Int,
  buyer: Int,
  stance: Stance = :agreed,
  reasons: Statement = "We have our own copy.",
) {
  member.send(Server.transfers.answer(Seen.of(@transfer(member, seller, buyer)), stance, reasons))
}

pub fn Desk.withdraw_transfer(self, member: TestClient, seller: Int, buyer: Int) {
  member.send(Server.transfers.withdraw(Seen.of(@transfer(member, seller, buyer))))
}

pub fn Desk.decide_transfer(self, seller: Int, buyer: Int, verdict: Verdict) {
  seen = @transfer(@office, seller, buyer)
  to_seller: Statement? = if seen.buyer.owner == seen.seller.owner {
    none
  } else {
    "bank record accepted"
  }

  @office.send(Server.deciding.decide_transfer(Seen.of(seen), verdict, "no signature", to_seller))
}

pub fn Desk.reopen_transfer(self, seller: Int, buyer: Int) {
  @office.send(Server.deciding.reopen_transfer(Seen.of(@transfer(@office, seller, buyer))))
}

// ## Mail and the page

// The first line of each mail to this person.
pub fn news(since: Checkpoint, name: Str) -> List<Text> {
  since.outgoing_calls("MAIL {name}@example.com").map(call => Text(call.body.lines()[0]))
}

// The rows of the table that has this label, with a bar between the cells that have any text.
pub fn rows(tab: BrowserTab, label: Str, within: Str = "body") -> List<Text> {
  body: Text = "{within} table[aria-label=\"{label}\"] tbody"
  (row_count, cells) = (tab.count(css("{body} tr")), tab.texts(css("{body} td")))
  if row_count == 0 { return [] }
  cells.chunks(cells.size / row_count)
    .map(row => row.filter(cell => not cell.is_blank()).join(" | "))
}

// The style of one part of the bar that's in a table's row. The first row is 1.
pub fn bar_style(tab: BrowserTab, row: Int, part: Str) -> Text? {
  tab.attribute(css("tbody tr:nth-of-type({row}) .{part}"), "style")
}
