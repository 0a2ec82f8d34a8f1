const cod = Terms { species: "Cod", year: 2027, allowed_catch: 1_000, cap: 60 }

const asdis = Vessel {
  number: 1,
  name: "Ásdís",
  owner: Owner { id: "alda", name: "Alda" },
  share: 5,
}

fn digest_of(terms: Terms, vessels: [Vessel]) -> Text {
  digest(terms, allocation.allocate(terms, vessels))
}

// A part that the digest left out could be changed under an officer who is about to publish.
test "the digest changes with each of the terms" {
  changed = each(
    Terms { ..cod, species: "Ling" },
    Terms { ..cod, year: 2127 },
    Terms { ..cod, allowed_catch: 1_001 },
    Terms { ..cod, cap: 60.01 },
  )
  expect digest_of(changed, [asdis]) != digest_of(cod, [asdis])
}

test "the digest changes with each part of a vessel, and with one more or fewer" {
  changed: List<Vessel> = each(
    [Vessel { ..asdis, number: 2 }],
    [Vessel { ..asdis, name: "Björg" }],
    [Vessel { ..asdis, owner: Owner { id: "brim", name: "Alda" } }],
    [Vessel { ..asdis, owner: Owner { id: "alda", name: "Brim" } }],
    [Vessel { ..asdis, share: 5.0000001 }],
    [asdis, Vessel { ..asdis, number: 2, share: 0 }],
    [],
  )
  expect digest_of(cod, changed) != digest_of(cod, [asdis])
}
