// Vessels, their owners and their shares. A form shows the message after each `where`.
part final_shares

// The Icelandic register gives shares to seven decimal places.
pub type Points = Decimal(7)

// A share is a weight, so it only counts against the other shares on its list.
pub type Share = Points where 0 <= it <= 1_000_000, "Enter a share from 0 to 1,000,000."

// A vessel's number in the ship register.
pub type VesselNumber = Int where 1 <= it <= 99_999, "Enter a number from 1 to 99999."

pub type Name = Text
  where not it.is_blank() and it.char_count() <= 100, "Enter a name of up to 100 characters."

pub data Owner { id: Text, name: Name }
pub data Vessel { key number: VesselNumber, name: Name, owner: Owner, share: Share }

// A vessel as an officer types it. An owner whose name is new is added to the register.
pub data Entry { number: VesselNumber, name: Name, owner: Name, share: Share }

pub fn Vessel.entry(self) -> Entry {
  Entry { number: @number, name: @name, owner: @owner.name, share: @share }
}

// The share that an objection asks for, in place of a vessel's recorded one.
pub data Correction { number: VesselNumber, share: Share }

pub type Amount = Points where 0 < it <= 1_000_000, "Enter an amount above 0, and up to 1,000,000."

// The share that an objection asks to have moved from one vessel to another.
pub data Transfer { buyer: VesselNumber, seller: VesselNumber, amount: Amount }

// Returns none unless the amount is too large for vessels with these recorded shares.
pub fn refusal_of_amount(amount: Amount, buyer_share: Share, seller_share: Share) -> Text? {
  if amount > seller_share { return "That's more than the seller's recorded share." }
  if buyer_share + amount > 1_000_000 { return "That would take the buyer's share over 1,000,000." }
  none
}

// Returns the fleet with these corrections and transfers made. A correction replaces a share and
// doesn't build on it, and transfers are added up afterward, which is why their order can't matter.
// It panics if they have any `clashes`.
pub fn corrected(
  vessels: [Vessel],
  corrections: [Correction],
  transfers: [Transfer] = [],
) -> List<Vessel> {
  claim fit_together(vessels, corrections, transfers)
  claim identical(result, as_upheld(vessels, corrections, transfers))

  vessels.map(vessel => Vessel { ..vessel, share: final_share(vessel, corrections, transfers) })
}

fn final_share(vessel: Vessel, corrections: [Correction], transfers: [Transfer]) -> Points {
  claim result.units == final_units(vessel, corrections, transfers)

  corrected_share(vessel, corrections) + net_transfer(vessel.number, transfers)
}

// What these transfers bring a vessel, less what they take from it.
pub fn net_transfer(number: Int, transfers: [Transfer]) -> Points {
  claim result.units == units_bought(number, transfers) - units_sold(number, transfers)

  Points.units(transfers.sum(it => it.units_to(number)))
}

fn Transfer.units_to(self, number: Int) -> Int {
  bought = if @buyer == number { @amount.units } else { 0 }
  sold = if @seller == number { @amount.units } else { 0 }
  bought - sold
}

// A vessel that a set of objections would leave with a share that no vessel can have.
pub data Clash { vessel: Vessel, share: Points }

pub fn clashes(vessels: [Vessel], corrections: [Correction], transfers: [Transfer]) -> List<Clash> {
  claim result.is_empty() == fit_together(vessels, corrections, transfers)

  if transfers.is_empty() { return [] }
  vessels
    .map(vessel => Clash { vessel, share: final_share(vessel, corrections, transfers) })
    .filter(it => Share.of(it.share) is none)
    .sorted_by(it => it.vessel.number)
}

pub const clash_advice =
  "A final share has to be from 0 to 1,000,000, so a decision has to be changed first."

pub fn Clash.sentence(self) -> Text {
  sign = if @share < 0 { "−" } else { "" }
  digits = @share.abs().text().without_trailing_zeros().with_commas()
  "{@vessel.name} ({@vessel.number}) would have a share of {sign}{digits}."
}

pub fn corrected_share(vessel: Vessel, corrections: [Correction]) -> Share {
  claim if any it in corrections { it.number == vessel.number } {
    any it in corrections { it.number == vessel.number and it.share == result }
  } else {
    result == vessel.share
  }

  corrections.first_where(it => it.number == vessel.number)?.share else vessel.share
}
