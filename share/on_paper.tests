// A slow, plain model of the figures, in exact whole numbers. It's written from NOTES.md, and calls
// nothing that the app does.
import ./allocation
import ./fleet { Amount, Correction, Entry, Owner, Points, Share, Transfer, Vessel }
import ./terms { AllowedCatch, Cap, Terms }

pub data PaperTotal { owner: Text, kg: Int, is_capped: Bool }

// `kilograms` has each vessel's. The owners are in the order of their lowest vessel numbers.
pub data Paper { kilograms: List<Int>, totals: List<PaperTotal>, unassigned: Int }

pub fn Paper.total(self, owner: Str) -> Int {
  @totals.filter(it => it.owner == owner).sum(it => it.kg)
}

// The entries have to be in the order of their numbers.
pub fn on_paper(terms: Terms, entries: [Entry]) -> Paper {
  var owners = List<Text>()
  for entry in entries {
    if not owners.has(entry.owner) { owners.push(entry.owner) }
  }

  shares_of =
    owners.map(owner => entries.map(it => if it.owner == owner { it.share.units } else { 0 }))
  cap = terms.allowed_catch * terms.cap.units / 10_000

  // In each round, everyone who would be over the cap is held at it.
  var weights = shares_of.map(shares => shares.sum())
  var is_capped = List.filled(owners.size, false)
  var left: Int = terms.allowed_catch
  for _ in owners {
    (to_divide, whole) = (left, weights.sum())
    for i in 0..owners.size {
      if i128(weights[i]) * to_divide > i128(cap) * whole {
        is_capped[i] = true
        weights[i] = 0
        left -= cap
      }
    }
  }

  var paper = Paper {
    kilograms: List.filled(entries.size, 0),
    totals: [],
    unassigned: terms.allowed_catch,
  }

  for i, part in rounded(left, weights) {
    kg = if is_capped[i] { cap } else { part }
    paper.totals.push(PaperTotal { owner: owners[i], kg, is_capped: is_capped[i] })
    paper.unassigned -= kg
    for j, own in rounded(kg, shares_of[i]) { paper.kilograms[j] += own }
  }

  paper
}

// Rounds down, and then hands out the spare kilograms one at a time.
fn rounded(total: Int, weights: [Int]) -> List<Int> {
  whole = weights.sum()
  if whole == 0 { return List.filled(weights.size, 0) }
  var parts = weights.map(weight => Int(i128(total) * weight / whole))
  while parts.sum() < total {
    owed = List.filled_by(weights.size, i => i128(total) * weights[i] - i128(parts[i]) * whole)
    var first = 0
    for i in 0..owed.size {
      if owed[i] > owed[first] { first = i }
    }

    parts[first] += 1
  }

  parts
}

// Each entry's share once these transfers have been made, one after another. It may be out of
// range.
pub fn shares_after(entries: [Entry], transfers: [Transfer]) -> List<Points> {
  var shares = entries.map(it => Points.units(it.share.units))
  for transfer in transfers {
    for i, it in entries {
      if it.number == transfer.seller { shares[i] -= transfer.amount }
      if it.number == transfer.buyer { shares[i] += transfer.amount }
    }
  }

  shares
}

// Returns none if any share would be below 0 or above 1,000,000.
pub fn transferred(entries: [Entry], transfers: [Transfer]) -> List<Entry>? {
  shares = shares_after(entries, transfers)
  if shares.any(it => it < 0 or it > 1_000_000) { return none }
  List.filled_by(entries.size, i => Entry { ..entries[i], share: shares[i] })
}

// With few owners and few shares, vessels often share an owner, and fractions often tie.
pub type DrawnOwner = alda | bara | drangur | eyri
pub type SmallShare = Int where 0 <= it <= 6
pub type DrawnShare = small(SmallShare) | any(Share)

pub fn DrawnShare.points(self) -> Share {
  match self {
    :small(points) => fleet.Points(points)
    :any(points) => points
  }
}

pub fn entry(index: Int, owner: DrawnOwner, share: Share) -> Entry {
  Entry { number: index + 1, name: "Vessel {index + 1}", owner: owner.name, share }
}

fn vessel_of(it: Entry) -> Vessel {
  owner = Owner { id: it.owner, name: it.owner }
  Vessel { number: it.number, name: it.name, owner, share: it.share }
}

fn paper_of(figures: allocation.Allocation) -> Paper {
  Paper {
    kilograms: figures.quotas().sorted_by(it => it.vessel.number).map(it => it.kg),
    totals: figures.holdings.map(it => PaperTotal {
      owner: it.owner.name,
      kg: it.kg(),
      is_capped: it.is_capped,
    }),
    unassigned: figures.unassigned,
  }
}

test "the model gives the answers that were worked out by hand" {
  terms = Terms { species: "Cod", year: 2027, allowed_catch: 1_001, cap: 40 }
  paper = on_paper(terms, [
    entry(0, :bara, 1), entry(1, :alda, 7), entry(2, :eyri, 1), entry(3, :alda, 2),
  ])
  expect paper.kilograms == [301, 311, 300, 89] and paper.unassigned == 0
  expect paper.totals.map(it => it.is_capped) == [false, true, false]
}

test "every kilogram goes where it would on paper, with any corrections" (
  allowed_catch: AllowedCatch,
  cap: Cap,
  drawn: List<(DrawnOwner, DrawnShare, DrawnShare?)>,
) {
  terms = Terms { species: "Cod", year: 2027, allowed_catch, cap: each(cap, 30, 100) }
  var recorded = List<Entry>(), settled = List<Entry>(), corrections = List<Correction>()
  for i, (owner, share, asked) in drawn {
    recorded.push(entry(i, owner, share.points()))
    settled.push(entry(i, owner, (asked else share).points()))
    if asked is some(it) {
      corrections.push(Correction { number: i + 1, share: it.points() })
    }
  }

  figures = allocation.allocate(terms, recorded.map(vessel_of))
  expect paper_of(figures) == on_paper(terms, recorded)
  expect paper_of(figures.upholding(terms, corrections)) == on_paper(terms, settled)
}

type Boats = List<(DrawnOwner, DrawnShare, DrawnShare?)> where 2 <= it.size <= 8
type Sales = List<(u8, u8, DrawnShare)> where it.size <= 6

test "transfers give the figures or the clashes that they would on paper, in either order" (
  allowed_catch: AllowedCatch,
  boats: Boats,
  sales: Sales,
) {
  terms = Terms { species: "Cod", year: 2027, allowed_catch, cap: each(30, 100) }
  var recorded = List<Entry>(), corrected = List<Entry>(), corrections = List<Correction>()
  for i, (owner, share, asked) in boats {
    recorded.push(entry(i, owner, share.points()))
    corrected.push(entry(i, owner, (asked else share).points()))
    if asked is some(it) {
      corrections.push(Correction { number: i + 1, share: it.points() })
    }
  }

  transfers = sales.filter_map(((buyer, seller, amount)) => some(Transfer {
    buyer: Int(buyer) % boats.size + 1,
    seller: Int(seller) % boats.size + 1,
    amount: try Amount.of(amount.points()),
  }))

  provisional = allocation.allocate(terms, recorded.map(vessel_of))
  shares = shares_after(corrected, transfers)
  out_of_range = List
    .filled_by(shares.size, i => (i + 1, shares[i]))
    .filter(((_, share)) => share < 0 or share > 1_000_000)
  for ordered in [transfers, transfers.reversed()] {
    clashes = fleet.clashes(provisional.vessels(), corrections, ordered)
    expect clashes.map(it => (Int(it.vessel.number), it.share)) == out_of_range
    settled = transferred(corrected, transfers) else continue
    expect paper_of(provisional.upholding(terms, corrections, transfers: ordered))
      == on_paper(terms, settled)
  }
}
