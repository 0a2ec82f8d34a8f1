// What's claimed and proved of final shares. Nothing calls this code.
part of fleet

spec fn units_bought(number: Int, transfers: [Transfer]) -> Int {
  transfers.sum(it => if it.buyer == number { it.amount.units } else { 0 })
}

spec fn units_sold(number: Int, transfers: [Transfer]) -> Int {
  transfers.sum(it => if it.seller == number { it.amount.units } else { 0 })
}

pub spec fn final_units(vessel: Vessel, corrections: [Correction], transfers: [Transfer]) -> Int {
  corrected_share(vessel, corrections).units
    + units_bought(vessel.number, transfers)
    - units_sold(vessel.number, transfers)
}

// From 0 to 1,000,000, in the units of seven decimal places.
spec fn is_in_range(units: Int) -> Bool { 0 <= units <= 1_000_000 * 10_000_000 }

pub spec fn fit_together(
  vessels: [Vessel],
  corrections: [Correction],
  transfers: [Transfer],
) -> Bool {
  every vessel in vessels { is_in_range(final_units(vessel, corrections, transfers)) }
}

// What `corrected` returns. It never does if a share is out of range, so that case means nothing.
pub spec fn as_upheld(
  vessels: [Vessel],
  corrections: [Correction],
  transfers: [Transfer],
) -> [Vessel] {
  vessels.map(vessel => {
    units = final_units(vessel, corrections, transfers)
    if is_in_range(units) { Vessel { ..vessel, share: Points.units(units) } } else { vessel }
  })
}

// A list has room for only one objection about a vessel's share, so its corrections never compete.
pub proof fn same_in_any_order(
  vessels: [Vessel],
  these: [Correction],
  those: [Correction],
  these_transfers: [Transfer],
  those_transfers: [Transfer],
) {
  require is_permutation(these, those), is_permutation(these_transfers, those_transfers)
  require every a in these {
    every b in these { a.number != b.number or a.share == b.share }
  }

  claim fit_together(vessels, these, these_transfers)
    == fit_together(vessels, those, those_transfers)
  claim identical(
    as_upheld(vessels, these, these_transfers),
    as_upheld(vessels, those, those_transfers),
  )

  prove every vessel in vessels {
    final_units(vessel, these, these_transfers) == final_units(vessel, those, those_transfers)
  } by {
    permutation_sum(these_transfers, those_transfers, it => if it.buyer == vessel.number {
      it.amount.units
    } else {
      0
    })

    permutation_sum(these_transfers, those_transfers, it => if it.seller == vessel.number {
      it.amount.units
    } else {
      0
    })
  }
}

pub proof fn same_in_turn(
  vessels: [Vessel],
  earlier: [Correction],
  later: [Correction],
  both: [Correction],
) {
  require both == later + earlier
  claim identical(
    as_upheld(as_upheld(vessels, earlier, []), later, []),
    as_upheld(vessels, both, []),
  )
}

// Transfers between the vessels of a list never make or destroy share.
pub proof fn transfers_keep_total_share(
  vessels: [Vessel],
  corrections: [Correction],
  transfers: [Transfer],
) {
  require fit_together(vessels, corrections, transfers), are_among(vessels, transfers)
  claim as_upheld(vessels, corrections, transfers).sum(it => it.share.units)
    == vessels.sum(it => corrected_share(it, corrections).units)

  as_much_is_bought_as_sold(vessels, transfers)
  sums_final_units(vessels, corrections, transfers)
}

pub spec fn are_among(vessels: [Vessel], transfers: [Transfer]) -> Bool {
  every it in transfers {
    vessels.count(vessel => vessel.number == it.buyer) == 1
      and vessels.count(vessel => vessel.number == it.seller) == 1
  }
}

// ## Steps of that proof

proof fn sums_final_units(vessels: [Vessel], corrections: [Correction], transfers: [Transfer]) {
  require fit_together(vessels, corrections, transfers)
  claim as_upheld(vessels, corrections, transfers).sum(it => it.share.units)
    == vessels.sum(it => corrected_share(it, corrections).units)
      + vessels.sum(it => units_bought(it.number, transfers) - units_sold(it.number, transfers))

  if vessels.size > 0 { sums_final_units(vessels[1..], corrections, transfers) }
}

proof fn as_much_is_bought_as_sold(vessels: [Vessel], transfers: [Transfer]) {
  require are_among(vessels, transfers)
  claim vessels.sum(it => units_bought(it.number, transfers) - units_sold(it.number, transfers))
    == 0

  prove every it in transfers { vessels.sum(vessel => it.units_to(vessel.number)) == 0 } by {
    counts_each_end(vessels, it)
  }

  sum_by_rows_or_columns(
    vessels,
    transfers,
    (vessel, it) => it.units_to(vessel.number),
    it => units_bought(it.number, transfers) - units_sold(it.number, transfers),
    _ => 0,
  )
}

proof fn counts_each_end(vessels: [Vessel], transfer: Transfer) {
  claim vessels.sum(vessel => transfer.units_to(vessel.number))
    == transfer.amount.units * vessels.count(vessel => vessel.number == transfer.buyer)
      - transfer.amount.units * vessels.count(vessel => vessel.number == transfer.seller)

  if vessels.size > 0 { counts_each_end(vessels[1..], transfer) }
}
