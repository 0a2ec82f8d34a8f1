import ./fleet { Name, Share, VesselNumber }

pub fn vessel(number: VesselNumber, owner: Name, share: Share) -> Vessel {
  Vessel { number, name: "Vessel {number}", owner: Owner { id: owner, name: owner }, share }
}

const cod = Terms { species: "Cod", year: 2027, allowed_catch: 1_000, cap: 40 }

// Each vessel's kilograms, in the order of their numbers.
fn kilograms(figures: Allocation) -> List<Int> {
  figures.quotas().sorted_by(quota => quota.vessel.number).map(quota => quota.kg)
}

test "the cap is on an owner's total, though each of their vessels is under it" {
  figures =
    allocate(cod, [vessel(1, "a", 35), vessel(2, "b", 30), vessel(3, "a", 15), vessel(4, "c", 20)])
  expect kilograms(figures) == [280, 360, 120, 240] and figures.unassigned == 0
  expect figures.holdings.map(holding => holding.is_capped) == [true, false, false]
}

test "owners who have the same name are still capped apart" {
  namesake = Vessel { ..vessel(2, "b", 1), owner: Owner { id: "b", name: "a" } }
  figures = allocate(cod, [vessel(1, "a", 1), namesake, vessel(3, "c", 0)])
  expect kilograms(figures) == [400, 400, 0] and figures.unassigned == 200
}

test "with no vessels, the whole catch is unassigned" {
  expect allocate(cod, []) == Allocation { holdings: [], unassigned: 1_000 }
}

test "a correction moves the other vessels too" {
  figures = allocate(cod, [vessel(1, "a", 30), vessel(2, "b", 30), vessel(3, "c", 40)])
  expect kilograms(figures.upholding(cod, [Correction { number: 1, share: 55 }])) == [400, 257, 343]
}

test "upholding nothing changes nothing, even a tie" (drawn: List<(u8, u8)>) {
  var vessels = List<Vessel>()
  for i, (owner, share) in drawn {
    vessels.push(vessel(i + 1, "{owner % 5}", fleet.Points(Int(share % 3))))
  }

  figures = allocate(cod, vessels)
  expect figures.upholding(cod, []) == figures
}
