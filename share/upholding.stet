// What's proved of upholding objections. Nothing calls this code.
part of allocation

// Upholding gives what the list would have had if those shares had been recorded from the start,
// down to who wins a tie.
pub proof fn upholding_is_as_if_recorded(
  terms: Terms,
  vessels: [Vessel],
  corrections: [Correction],
  transfers: [Transfer],
) {
  claim if allocate(terms, vessels)
        .upholding(terms, corrections, transfers: transfers) returns upheld
      and fleet.corrected(vessels, corrections, transfers: transfers) returns recorded {
    identical(upheld, allocate(terms, recorded))
  }

  provisional = allocate(terms, vessels)
  flattens_to_fleets(provisional.holdings, vessels, owners_in(vessels))
  regrouping_keeps_fleets(vessels, provisional.vessels(), corrections, transfers)
  if fleet.corrected(provisional.vessels(), corrections, transfers: transfers) returns regrouped
      and fleet.corrected(vessels, corrections, transfers: transfers) returns recorded {
    same_fleets_same_figures(terms, regrouped, recorded)
  }
}

pub proof fn upholding_nothing_moves_nothing(terms: Terms, vessels: [Vessel]) {
  claim if allocate(terms, vessels).upholding(terms, []) returns upheld {
    identical(upheld, allocate(terms, vessels))
  }

  provisional = allocate(terms, vessels)
  flattens_to_fleets(provisional.holdings, vessels, owners_in(vessels))
  regrouping_keeps_fleets(vessels, provisional.vessels(), [], [])
  prove identical(fleet.as_upheld(vessels, [], []), vessels)
  if fleet.corrected(provisional.vessels(), []) returns regrouped {
    same_fleets_same_figures(terms, regrouped, vessels)
  }
}

// Correcting some shares and then others ends where correcting them all together does.
pub proof fn upholding_in_turn_is_upholding_together(
  terms: Terms,
  vessels: [Vessel],
  earlier: [Correction],
  later: [Correction],
  both: [Correction],
) {
  require both == later + earlier
  claim if fleet.corrected(vessels, earlier) returns first
      and allocate(terms, first).upholding(terms, later) returns upheld
      and fleet.corrected(vessels, both) returns together {
    identical(upheld, allocate(terms, together))
  }

  fleet.same_in_turn(vessels, earlier, later, both)
  if fleet.corrected(vessels, earlier) returns first {
    between = allocate(terms, first)
    flattens_to_fleets(between.holdings, first, owners_in(first))
    regrouping_keeps_fleets(first, between.vessels(), later, [])
    if fleet.corrected(between.vessels(), later) returns regrouped
        and fleet.corrected(vessels, both) returns together {
      same_fleets_same_figures(terms, regrouped, together)
    }
  }
}

pub proof fn order_of_upholding_never_matters(
  provisional: Allocation,
  terms: Terms,
  these: [Correction],
  those: [Correction],
  these_transfers: [Transfer],
  those_transfers: [Transfer],
) {
  require is_permutation(these, those), is_permutation(these_transfers, those_transfers)
  require every a in these {
    every b in these { a.number != b.number or a.share == b.share }
  }

  claim if provisional.upholding(terms, these, transfers: these_transfers) returns one
      and provisional.upholding(terms, those, transfers: those_transfers) returns other {
    one == other
  }

  fleet.same_in_any_order(provisional.vessels(), these, those, these_transfers, those_transfers)
}

// ## Steps of the proofs
// An allocation lists its vessels by owner, and `upholding` starts from that order. These show that
// it gives the same figures as the order that they were recorded in.

spec fn grouped(vessels: [Vessel], ids: [Text]) -> [Vessel] {
  ids.flat_map(id => owned_by(vessels, id))
}

proof fn adding_a_fleet(vessels: [Vessel], own: [Vessel], id: Text) {
  require own.size > 0, not owners_in(vessels).has(id)
  require every vessel in own { vessel.owner.id == id }
  claim owners_in(vessels + own) == owners_in(vessels) + [id]

  if own.size > 1 { adding_a_fleet(vessels, own[..own.size - 1], id) }
}

proof fn grouping_keeps_owners(vessels: [Vessel], ids: [Text]) {
  require ids.all_distinct(id => id)
  require every id in ids {
    any vessel in vessels { vessel.owner.id == id }
  }

  claim owners_in(grouped(vessels, ids)) == ids

  if ids.last() is some(last) {
    earlier = ids[..ids.size - 1]
    grouping_keeps_owners(vessels, earlier)
    adding_a_fleet(grouped(vessels, earlier), owned_by(vessels, last), last)
  }
}

proof fn grouping_keeps_fleet(vessels: [Vessel], ids: [Text], id: Text) {
  require ids.all_distinct(it => it)
  claim if ids.has(id) {
    owned_by(grouped(vessels, ids), id) == owned_by(vessels, id)
  } else {
    owned_by(grouped(vessels, ids), id).size == 0
  }

  if ids.last() is some(last) {
    earlier = ids[..ids.size - 1]
    grouping_keeps_fleet(vessels, earlier, id)
    if id == last {
      filter_all(owned_by(vessels, last), vessel => vessel.owner.id == id)
    } else {
      filter_none(owned_by(vessels, last), vessel => vessel.owner.id == id)
    }
  }
}

proof fn correcting_keeps_owners(
  vessels: [Vessel],
  corrections: [Correction],
  transfers: [Transfer],
) {
  claim owners_in(fleet.as_upheld(vessels, corrections, transfers)) == owners_in(vessels)

  if vessels.size > 0 {
    correcting_keeps_owners(vessels[..vessels.size - 1], corrections, transfers)
  }
}

proof fn correcting_keeps_fleet(
  vessels: [Vessel],
  corrections: [Correction],
  transfers: [Transfer],
  id: Text,
) {
  claim owned_by(fleet.as_upheld(vessels, corrections, transfers), id)
    == fleet.as_upheld(owned_by(vessels, id), corrections, transfers)
}

proof fn flattens_to_fleets(holdings: [Holding], vessels: [Vessel], ids: [Text]) {
  require holdings.size == ids.size
  require every i, holding in holdings {
    holding.quotas.map(quota => quota.vessel) == owned_by(vessels, ids[i])
  }

  claim holdings.flat_map(holding => holding.quotas).map(quota => quota.vessel)
    == grouped(vessels, ids)

  if holdings.last() is some(last) {
    n = holdings.size - 1
    flattens_to_fleets(holdings[..n], vessels, ids[..n])
  }
}

proof fn regrouping_keeps_fleets(
  vessels: [Vessel],
  regrouped: [Vessel],
  corrections: [Correction],
  transfers: [Transfer],
) {
  require regrouped == grouped(vessels, owners_in(vessels))
  claim owners_in(fleet.as_upheld(regrouped, corrections, transfers)) == owners_in(vessels)
  claim owners_in(fleet.as_upheld(vessels, corrections, transfers)) == owners_in(vessels)
  claim every id in owners_in(vessels) {
    owned_by(fleet.as_upheld(regrouped, corrections, transfers), id)
      == owned_by(fleet.as_upheld(vessels, corrections, transfers), id)
  }

  grouping_keeps_owners(vessels, owners_in(vessels))
  correcting_keeps_owners(vessels, corrections, transfers)
  correcting_keeps_owners(regrouped, corrections, transfers)
  prove every id in owners_in(vessels) {
    owned_by(fleet.as_upheld(regrouped, corrections, transfers), id)
      == owned_by(fleet.as_upheld(vessels, corrections, transfers), id)
  } by {
    grouping_keeps_fleet(vessels, owners_in(vessels), id)
    correcting_keeps_fleet(vessels, corrections, transfers, id)
  }
}

proof fn same_fleets_same_figures(terms: Terms, these: [Vessel], those: [Vessel]) {
  require owners_in(these) == owners_in(those)
  require every id in owners_in(these) { owned_by(these, id) == owned_by(those, id) }
  claim identical(allocate(terms, these), allocate(terms, those))

  prove identical(by_owner(these), by_owner(those))
}
