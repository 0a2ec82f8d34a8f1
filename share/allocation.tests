import ./fleet { Name, Share, VesselNumber }

pub fn vessel(number: VesselNumber, owner: Name, share: Share) -> Vessel {
  Vessel { number, name: "Vessel {number}", owner: Owner { id: owner, name: owner }, share }
}

const cod = Terms { species: "Cod", year: 2027, allowed_catch: 1_000, cap: 40 }

// Each vessel's kilograms, in the order of their numbers.
fn kilograms(figures: Allocation) -> List<Int> {
  figures.quotas().sorted_by(quota => quota.vessel.number).map(quota => quota.kg)
}

test "the cap is on an owner's total, though each of their vessels is under it" {
  figures =
    allocate(cod, [vessel(1, "a", 35), vessel(2, "b", 30), vessel(3, "a", 15), vessel(4, "c", 20)])
  expect kilograms(figures) == [280, 360, 120, 240] and figures.unassigned == 0
  expect figures.holdings.map(holding => holding.is_capped) == [true, false, false]
}

test "owners who have the same name are still capped apart" {
  namesake = Vessel { ..vessel(2, "b", 1), owner: Owner { id: "b", name: "a" } }
  figures = allocate(cod, [vessel(1, "a", 1), namesake, vessel(3, "c", 0)])
  expect kilograms(figures) == [400, 400, 0] and figures.unassigned == 200
}

test "with no vessels, the whole catch is unassigned" {
  expect allocate(cod, []) == Allocation { holdings: [], unassigned: 1_000 }
}

test "a correction moves the other vessels too" {
  figures = allocate(cod, [vessel(1, "a", 30), vessel(2, "b", 30), vessel(3, "c", 40)])
  expect kilograms(figures.upholding(cod, [Correction { number: 1, share: 55 }])) == [400, 257, 343]
}

test "upholding nothing changes nothing, even a tie" (drawn: List<(u8, u8)>) {
  var vessels = List<Vessel>()
  for i, (owner, share) in drawn {
    vessels.push(vessel(i + 1, "{owner % 5}", fleet.Points(Int(share % 3))))
  }

  figures = allocate(cod, vessels)
  expect figures.upholding(cod, []) == figures
}

test "a transfer is added to a corrected share, and leaves a third owner's quota alone" {
  figures = allocate(cod, [vessel(1, "a", 30), vessel(2, "b", 40), vessel(3, "c", 35)])
  upheld = figures.upholding(cod, [Correction { number: 1, share: 25 }], transfers: [
    Transfer { buyer: 1, seller: 2, amount: 7.5 },
  ])
  expect upheld.vessels().map(it => it.share) == [32.5, 32.5, 35]
  expect kilograms(upheld) == [325, 325, 350]
}

fn clashes_of(transfers: [Transfer]) -> List<Text> {
  vessels = [vessel(3, "a", 999_999), vessel(1, "a", 2), vessel(2, "b", 1_000)]
  fleet.clashes(vessels, [Correction { number: 1, share: 1 }], transfers).map(it => it.sentence())
}

test "a share may end at 0 or at 1,000,000, but not a step beyond" {
  expect clashes_of([Transfer { buyer: 3, seller: 1, amount: 1 }]).is_empty()
  expect clashes_of([Transfer { buyer: 3, seller: 1, amount: 1.0000001 }]) == [
    "Vessel 1 (1) would have a share of −0.0000001.",
    "Vessel 3 (3) would have a share of 1,000,000.0000001.",
  ]
}

test "only the end counts, so one transfer can make up for another" {
  (sale, purchase) =
    (Transfer { buyer: 2, seller: 1, amount: 2 }, Transfer { buyer: 1, seller: 3, amount: 1 })
  expect clashes_of([sale]) == ["Vessel 1 (1) would have a share of −1."]
  expect clashes_of([sale, purchase]).is_empty() and clashes_of([purchase, sale]).is_empty()
}
