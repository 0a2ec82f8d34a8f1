// Works out a list's figures. The server publishes what this gives, and the page runs it too, for
// its previews.
part upholding

import ./division { Portion, is_rounding_of }
import ./fleet { Correction, Owner, Transfer, Vessel }
import ./terms { Terms }

pub data Quota { vessel: Vessel, kg: Int }

// One owner's vessels and their quotas.
pub data Holding { owner: Owner, is_capped: Bool, quotas: List<Quota> }

// `unassigned` is the part of the allowed catch that nobody can be given.
pub data Allocation { holdings: List<Holding>, unassigned: Int }

pub fn Holding.kg(self) -> Int { @quotas.sum(quota => quota.kg) }

pub fn Allocation.quotas(self) -> List<Quota> { @holdings.flat_map(holding => holding.quotas) }
pub fn Allocation.vessels(self) -> List<Vessel> { @quotas().map(quota => quota.vessel) }

// Divides the catch among the owners, and then each owner's part among their vessels. A tie for a
// kilogram goes to whichever is first in `vessels`, so keep those in the order of their numbers.
pub fn allocate(terms: Terms, vessels: [Vessel]) -> Allocation {
  claim adds_up(result, terms)
  claim keeps_cap(result, terms)
  claim has_no_negative_quota(result)
  claim lists_each_vessel_under_its_owner(result, vessels)
  claim result.holdings.map(holding => holding.owner.id) == owners_in(vessels)
  claim passes_excess_in_proportion(result, terms.allowed_catch, terms.cap_kg())
  claim every holding in result.holdings { is_split_by_shares(holding) }
  claim result.unassigned == 0 or every holding in result.holdings {
    shares_in(holding) == 0 or kg_in(holding) == terms.cap_kg()
  }

  fleets = by_owner(vessels)
  portions = division.divide(terms.allowed_catch, terms.cap_kg(), fleets.map(own => weight_of(own)))
  holdings = List.filled_by(portions.size, i => split_among(fleets[i], portions[i]))
  prove every i, holding in holdings { is_made_of(holding, fleets[i], portions[i]) }
  proof same_totals(holdings, portions)
  Allocation { holdings, unassigned: terms.allowed_catch - portions.sum(portion => portion.kg) }
}

// The figures that the list would have with these objections upheld, and no others. Several that
// include a transfer may have none, so ask `fleet.clashes` first.
pub fn Allocation.upholding(
  self,
  terms: Terms,
  corrections: [Correction],
  transfers: [Transfer] = [],
) -> Allocation {
  allocate(terms, fleet.corrected(@vessels(), corrections, transfers: transfers))
}

fn by_owner(vessels: [Vessel]) -> List<List<Vessel>> {
  claim result == owners_in(vessels).map(id => owned_by(vessels, id))
  claim every own in result {
    own.size > 0 and own == vessels.filter(vessel => vessel.owner.id == own[0].owner.id)
  }

  claim every i, a in result {
    every j, b in result { i == j or a[0].owner.id != b[0].owner.id }
  }

  claim every vessel in vessels {
    any own in result { own[0].owner.id == vessel.owner.id }
  }

  // `group_by` gives the same, but doesn't claim the order, which settles ties.
  var fleets = Map<Text, List<Vessel>>()
  for at, vessel in vessels {
    invariant fleets.keys() == owners_in(vessels[..at])
    invariant every id, own in fleets { own.size > 0 and own == owned_by(vessels[..at], id) }
    invariant every it in vessels[..at] { fleets.has(it.owner.id) }

    fleets.get_or_insert(vessel.owner.id, []).push(vessel)
  }

  fleets.values()
}

fn weight_of(vessels: [Vessel]) -> Int { vessels.sum(vessel => vessel.share.units) }

fn split_among(vessels: [Vessel], portion: Portion) -> Holding {
  require vessels.size > 0, portion.weight == weight_of(vessels)
  require portion.kg >= 0, portion.weight > 0 or portion.kg == 0
  claim is_made_of(result, vessels, portion)

  kilograms = division.split(portion.kg, vessels.map(vessel => vessel.share.units))
  quotas = List.filled_by(vessels.size, i => Quota { vessel: vessels[i], kg: kilograms[i] })
  Holding { owner: vessels[0].owner, is_capped: portion.is_capped, quotas }
}

// ## What's claimed of an allocation

spec fn kg_in(holding: Holding) -> Int { holding.quotas.sum(quota => quota.kg) }
spec fn shares_in(holding: Holding) -> Int { holding.quotas.sum(quota => quota.vessel.share.units) }

spec fn owned_by(vessels: [Vessel], id: Str) -> [Vessel] {
  vessels.filter(vessel => vessel.owner.id == id)
}

// The owners' ids, in the order of their first vessels.
spec fn owners_in(vessels: [Vessel]) -> [Text] {
  claim result.all_distinct(id => id)
  claim every vessel in vessels { result.has(vessel.owner.id) }
  claim every id in result {
    any vessel in vessels { vessel.owner.id == id }
  }

  last = vessels.last() else return []
  earlier = owners_in(vessels[..vessels.size - 1])
  if earlier.has(last.owner.id) { earlier } else { earlier + [last.owner.id] }
}

pub spec fn adds_up(figures: Allocation, terms: Terms) -> Bool {
  figures.unassigned >= 0
    and figures.holdings.sum(kg_in) + figures.unassigned == terms.allowed_catch
}

// This goes by the percentage itself, and not by the kilograms that the code makes of it.
pub spec fn keeps_cap(figures: Allocation, terms: Terms) -> Bool {
  every holding in figures.holdings {
    kg_in(holding) * 10_000 <= terms.allowed_catch * terms.cap.units
  }
}

// A negative quota would let another vessel have more, while the totals still looked right.
pub spec fn has_no_negative_quota(figures: Allocation) -> Bool {
  every holding in figures.holdings {
    every quota in holding.quotas { quota.kg >= 0 }
  }
}

// An owner with two holdings could have the cap twice over.
pub spec fn lists_each_vessel_under_its_owner(figures: Allocation, vessels: [Vessel]) -> Bool {
  holdings = figures.holdings
  (every vessel in vessels {
    any holding in holdings { holding.owner.id == vessel.owner.id }
  })
    and (every i, a in holdings {
      every j, b in holdings { i == j or a.owner.id != b.owner.id }
    })
    and every holding in holdings {
      holding.quotas.map(quota => quota.vessel)
        == vessels.filter(vessel => vessel.owner.id == holding.owner.id)
    }
}

// The owners who are under the cap divide what the others leave, at one rate for all. Each of the
// others would have been over the cap at that rate.
spec fn passes_excess_in_proportion(figures: Allocation, total: Int, cap: Int) -> Bool {
  left = total - figures.holdings.sum(it => if it.is_capped { kg_in(it) } else { 0 })
  whole = figures.holdings.sum(it => if it.is_capped { 0 } else { shares_in(it) })
  every holding in figures.holdings {
    if holding.is_capped {
      kg_in(holding) == cap and shares_in(holding) * left > cap * whole
    } else {
      whole == 0 or is_rounding_of(kg_in(holding), left * shares_in(holding), whole)
    }
  }
}

spec fn is_split_by_shares(holding: Holding) -> Bool {
  opaque

  every quota in holding.quotas {
    share = quota.vessel.share.units
    if share == 0 {
      quota.kg == 0
    } else {
      is_rounding_of(quota.kg, kg_in(holding) * share, shares_in(holding))
    }
  }
}

// ## Steps of the proof

spec fn has_totals_of(holding: Holding, portion: Portion) -> Bool {
  kg_in(holding) == portion.kg
    and shares_in(holding) == portion.weight
    and holding.is_capped == portion.is_capped
}

spec fn is_made_of(holding: Holding, vessels: [Vessel], portion: Portion) -> Bool {
  has_totals_of(holding, portion)
    and is_split_by_shares(holding)
    and (every quota in holding.quotas { quota.kg >= 0 })
    and holding.owner == vessels[0].owner
    and holding.quotas.map(quota => quota.vessel) == vessels
}

proof fn same_totals(holdings: [Holding], portions: [Portion]) {
  require holdings.size == portions.size
  require every i, holding in holdings { has_totals_of(holding, portions[i]) }
  claim holdings.sum(kg_in) == portions.sum(it => it.kg)
  claim holdings.sum(it => if it.is_capped { kg_in(it) } else { 0 })
    == portions.sum(it => if it.is_capped { it.kg } else { 0 })
  claim holdings.sum(it => if it.is_capped { 0 } else { shares_in(it) })
    == portions.sum(it => if it.is_capped { 0 } else { it.weight })

  if holdings.size > 0 { same_totals(holdings[1..], portions[1..]) }
}
