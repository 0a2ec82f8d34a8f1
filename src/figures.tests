const cod = Terms { species: "Cod", year: 2027, allowed_catch: 1_000, cap: 60 }
const bara = Vessel { number: 1, name: "Bára", owner: Owner { id: "alda", name: "Alda" }, share: 5 }

fn digest_of(terms: Terms, vessels: [Vessel]) -> Text {
  digest(terms, allocation.allocate(terms, vessels))
}

// A part that the digest left out could be changed under an officer who is about to publish.
test "the digest changes with each of the terms" {
  changed = each(
    Terms { ..cod, species: "Ling" },
    Terms { ..cod, year: 2127 },
    Terms { ..cod, allowed_catch: 1_001 },
    Terms { ..cod, cap: 60.01 },
  )
  expect digest_of(changed, [bara]) != digest_of(cod, [bara])
}

test "the digest changes with each part of a vessel, and with one more or fewer" {
  changed: List<Vessel> = each(
    [Vessel { ..bara, number: 2 }],
    [Vessel { ..bara, name: "Björg" }],
    [Vessel { ..bara, owner: Owner { id: "brim", name: "Alda" } }],
    [Vessel { ..bara, owner: Owner { id: "alda", name: "Brim" } }],
    [Vessel { ..bara, share: 5.0000001 }],
    [bara, Vessel { ..bara, number: 2, share: 0 }],
    [],
  )
  expect digest_of(cod, changed) != digest_of(cod, [bara])
}
