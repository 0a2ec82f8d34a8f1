// How figures are written on every screen.
import locale
import messages
import ../../share/fleet { Points, Vessel }
import ../../share/terms { Cap }

pub fn kg(amount: Int) -> Text { "{locale.number(amount)} kg" }

pub fn percent(cap: Cap) -> Text { "{locale.number(cap)}%" }

// A missing or an extra zero is easier to see in tonnes.
pub fn tonnes(amount: Int) -> Text { "That's {locale.number(F64(amount) / 1_000.0)} tonnes." }

// A column of shares has the same number of decimal places all the way down.
pub fn share(points: Points, places: messages.Decimals? = none) -> Text {
  locale.number(points, decimals: places, max_decimals: 7)
}

// The fewest decimal places that show all of these shares exactly.
pub fn places_for(shares: [Points]) -> messages.Decimals {
  for places in 0..7 {
    if shares.all(points => points.units % 10.pow(7 - places) == 0) { return places }
  }

  7
}

expect places_for([12, 0.25, 3.5]) == 2 and places_for([]) == 0 and places_for([0.0000001]) == 7

pub fn moment(at: Moment) -> Text { locale.date_time(at) }

// Two vessels may have the same name.
pub fn vessel(it: Vessel) -> Text { "{it.name} ({it.number})" }

pub fn vessel_and_owner(it: Vessel) -> Text { "{vessel(it)}, {it.owner.name}" }
