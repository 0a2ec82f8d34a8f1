// What's proved of upholding objections. Nothing calls this code.
part of allocation

// Upholding gives what the list would have had if those shares had been recorded from the start,
// down to who wins a tie.
pub proof fn upholding_is_as_if_recorded(
  terms: Terms,
  vessels: [Vessel],
  corrections: [Correction],
) {
  claim identical(
    allocate(terms, vessels).upholding(terms, corrections),
    allocate(terms, fleet.corrected(vessels, corrections)),
  )

  provisional = allocate(terms, vessels)
  flattens_to_fleets(provisional.holdings, vessels, owners_in(vessels))
  regrouping_keeps_fleets(vessels, provisional.vessels(), corrections)
}

pub proof fn upholding_nothing_moves_nothing(terms: Terms, vessels: [Vessel]) {
  claim identical(allocate(terms, vessels).upholding(terms, []), allocate(terms, vessels))

  upholding_is_as_if_recorded(terms, vessels, [])
}

// The office's review of one objection starts from figures that have the others upheld. That ends
// where upholding them all together does.
pub proof fn upholding_in_turn_is_upholding_together(
  terms: Terms,
  vessels: [Vessel],
  earlier: [Correction],
  later: [Correction],
  both: [Correction],
) {
  require both == later + earlier
  claim identical(
    allocate(terms, fleet.corrected(vessels, earlier)).upholding(terms, later),
    allocate(terms, fleet.corrected(vessels, both)),
  )

  fleet.same_in_turn(vessels, earlier, later, both)
  upholding_is_as_if_recorded(terms, fleet.corrected(vessels, earlier), later)
}

pub proof fn order_of_upholding_never_matters(
  provisional: Allocation,
  terms: Terms,
  these: [Correction],
  those: [Correction],
) {
  require is_permutation(these, those)
  require every a in these {
    every b in these { a.number != b.number or a.share == b.share }
  }

  claim provisional.upholding(terms, these) == provisional.upholding(terms, those)

  fleet.same_in_any_order(provisional.vessels(), these, those)
}

// ## Steps of the proofs
// An allocation lists its vessels by owner, and `upholding` starts from that order. These show that
// it gives the same figures as the order that they were recorded in.

spec fn grouped(vessels: [Vessel], ids: [Text]) -> [Vessel] {
  ids.flat_map(id => owned_by(vessels, id))
}

proof fn adding_a_fleet(vessels: [Vessel], own: [Vessel], id: Text) {
  require own.size > 0, not owners_in(vessels).has(id)
  require every vessel in own { vessel.owner.id == id }
  claim owners_in(vessels + own) == owners_in(vessels) + [id]

  if own.size > 1 { adding_a_fleet(vessels, own[..own.size - 1], id) }
}

proof fn grouping_keeps_owners(vessels: [Vessel], ids: [Text]) {
  require ids.all_distinct(id => id)
  require every id in ids {
    any vessel in vessels { vessel.owner.id == id }
  }

  claim owners_in(grouped(vessels, ids)) == ids

  if ids.last() is some(last) {
    earlier = ids[..ids.size - 1]
    grouping_keeps_owners(vessels, earlier)
    adding_a_fleet(grouped(vessels, earlier), owned_by(vessels, last), last)
  }
}

proof fn grouping_keeps_fleet(vessels: [Vessel], ids: [Text], id: Text) {
  require ids.all_distinct(it => it)
  claim if ids.has(id) {
    owned_by(grouped(vessels, ids), id) == owned_by(vessels, id)
  } else {
    owned_by(grouped(vessels, ids), id).size == 0
  }

  if ids.last() is some(last) {
    earlier = ids[..ids.size - 1]
    grouping_keeps_fleet(vessels, earlier, id)
    if id == last {
      filter_all(owned_by(vessels, last), vessel => vessel.owner.id == id)
    } else {
      filter_none(owned_by(vessels, last), vessel => vessel.owner.id == id)
    }
  }
}

spec fn with_corrections(vessels: [Vessel], corrections: [Correction]) -> [Vessel] {
  vessels.map(vessel => Vessel { ..vessel, share: fleet.corrected_share(vessel, corrections) })
}

proof fn correcting_keeps_owners(vessels: [Vessel], corrections: [Correction]) {
  claim owners_in(with_corrections(vessels, corrections)) == owners_in(vessels)

  if vessels.size > 0 {
    correcting_keeps_owners(vessels[..vessels.size - 1], corrections)
  }
}

proof fn correcting_keeps_fleet(vessels: [Vessel], corrections: [Correction], id: Text) {
  claim owned_by(with_corrections(vessels, corrections), id)
    == with_corrections(owned_by(vessels, id), corrections)
}

proof fn flattens_to_fleets(holdings: [Holding], vessels: [Vessel], ids: [Text]) {
  require holdings.size == ids.size
  require every i, holding in holdings {
    holding.quotas.map(quota => quota.vessel) == owned_by(vessels, ids[i])
  }

  claim holdings.flat_map(holding => holding.quotas).map(quota => quota.vessel)
    == grouped(vessels, ids)

  if holdings.last() is some(last) {
    n = holdings.size - 1
    flattens_to_fleets(holdings[..n], vessels, ids[..n])
  }
}

proof fn regrouping_keeps_fleets(
  vessels: [Vessel],
  regrouped: [Vessel],
  corrections: [Correction],
) {
  require regrouped == grouped(vessels, owners_in(vessels))
  claim by_owner(fleet.corrected(regrouped, corrections))
    == by_owner(fleet.corrected(vessels, corrections))

  grouping_keeps_owners(vessels, owners_in(vessels))
  correcting_keeps_owners(vessels, corrections)
  correcting_keeps_owners(regrouped, corrections)
  prove every id in owners_in(vessels) {
    owned_by(with_corrections(regrouped, corrections), id)
      == owned_by(with_corrections(vessels, corrections), id)
  } by {
    grouping_keeps_fleet(vessels, owners_in(vessels), id)
    correcting_keeps_fleet(vessels, corrections, id)
  }
}
