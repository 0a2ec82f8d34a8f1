// A slow, plain model of the figures, in exact whole numbers. It's written from NOTES.md, and calls
// nothing that the app does.
import ./allocation
import ./fleet { Correction, Entry, Owner, Share, Vessel }
import ./terms { AllowedCatch, Cap, Terms }

pub data PaperTotal { owner: Text, kg: Int, is_capped: Bool }

// `kilograms` has each vessel's. The owners are in the order of their lowest vessel numbers.
pub data Paper { kilograms: List<Int>, totals: List<PaperTotal>, unassigned: Int }

pub fn Paper.total(self, owner: Str) -> Int {
  @totals.filter(it => it.owner == owner).sum(it => it.kg)
}

// The entries have to be in the order of their numbers.
pub fn on_paper(terms: Terms, entries: [Entry]) -> Paper {
  var owners = List<Text>()
  for entry in entries {
    if not owners.has(entry.owner) { owners.push(entry.owner) }
  }

  shares_of =
    owners.map(owner => entries.map(it => if it.owner == owner { it.share.units } else { 0 }))
  cap = terms.allowed_catch * terms.cap.units / 10_000

  // In each round, everyone who would be over the cap is held at it.
  var weights = shares_of.map(shares => shares.sum())
  var is_capped = List.filled(owners.size, false)
  var left: Int = terms.allowed_catch
  for _ in owners {
    (to_divide, whole) = (left, weights.sum())
    for i in 0..owners.size {
      if i128(weights[i]) * to_divide > i128(cap) * whole {
        is_capped[i] = true
        weights[i] = 0
        left -= cap
      }
    }
  }

  var paper = Paper {
    kilograms: List.filled(entries.size, 0),
    totals: [],
    unassigned: terms.allowed_catch,
  }

  for i, part in rounded(left, weights) {
    kg = if is_capped[i] { cap } else { part }
    paper.totals.push(PaperTotal { owner: owners[i], kg, is_capped: is_capped[i] })
    paper.unassigned -= kg
    for j, own in rounded(kg, shares_of[i]) { paper.kilograms[j] += own }
  }

  paper
}

// Rounds down, and then hands out the spare kilograms one at a time.
fn rounded(total: Int, weights: [Int]) -> List<Int> {
  whole = weights.sum()
  if whole == 0 { return List.filled(weights.size, 0) }
  var parts = weights.map(weight => Int(i128(total) * weight / whole))
  while parts.sum() < total {
    owed = List.filled_by(weights.size, i => i128(total) * weights[i] - i128(parts[i]) * whole)
    var first = 0
    for i in 0..owed.size {
      if owed[i] > owed[first] { first = i }
    }

    parts[first] += 1
  }

  parts
}

// With few owners and few shares, vessels often share an owner, and fractions often tie.
pub type DrawnOwner = alda | bara | drangur | eyri
pub type SmallShare = Int where 0 <= it <= 6
pub type DrawnShare = small(SmallShare) | any(Share)

pub fn DrawnShare.points(self) -> Share {
  match self {
    :small(points) => fleet.Points(points)
    :any(points) => points
  }
}

pub fn entry(index: Int, owner: DrawnOwner, share: Share) -> Entry {
  Entry { number: index + 1, name: "Vessel {index + 1}", owner: owner.name, share }
}

fn paper_of(figures: allocation.Allocation) -> Paper {
  Paper {
    kilograms: figures.quotas().sorted_by(it => it.vessel.number).map(it => it.kg),
    totals: figures.holdings.map(it => PaperTotal {
      owner: it.owner.name,
      kg: it.kg(),
      is_capped: it.is_capped,
    }),
    unassigned: figures.unassigned,
  }
}

test "the model gives the answers that were worked out by hand" {
  terms = Terms { species: "Cod", year: 2027, allowed_catch: 1_001, cap: 40 }
  paper = on_paper(terms, [
    entry(0, :bara, 1), entry(1, :alda, 7), entry(2, :eyri, 1), entry(3, :alda, 2),
  ])
  expect paper.kilograms == [301, 311, 300, 89] and paper.unassigned == 0
  expect paper.totals.map(it => it.is_capped) == [false, true, false]
}

test "every kilogram goes where it would on paper, with any corrections" (
  allowed_catch: AllowedCatch,
  cap: Cap,
  drawn: List<(DrawnOwner, DrawnShare, DrawnShare?)>,
) {
  terms = Terms { species: "Cod", year: 2027, allowed_catch, cap: each(cap, 30, 100) }
  var recorded = List<Entry>(), settled = List<Entry>(), corrections = List<Correction>()
  for i, (owner, share, asked) in drawn {
    recorded.push(entry(i, owner, share.points()))
    settled.push(entry(i, owner, (asked else share).points()))
    if asked is some(it) {
      corrections.push(Correction { number: i + 1, share: it.points() })
    }
  }

  figures = allocation.allocate(terms, recorded.map(it => Vessel {
    number: it.number,
    name: it.name,
    owner: Owner { id: it.owner, name: it.owner },
    share: it.share,
  }))

  expect paper_of(figures) == on_paper(terms, recorded)
  expect paper_of(figures.upholding(terms, corrections)) == on_paper(terms, settled)
}
