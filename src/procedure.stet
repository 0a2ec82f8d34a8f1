// The longer tests that `State.rules` and `State.invariants` make.
import ../share/stage { Stage }
import ./state { Publication }

// A list that doesn't exist has no stage.
pub fn may_follow(earlier: Stage?, later: Stage?) -> Bool {
  match (earlier, later) {
    (none, some(:draft)) | (some(:draft), none | some(:provisional(_))) => true
    (some(:provisional(promised)), some(:provisional(deadline))) => deadline >= promised
    else => earlier == later
  }
}

// This adds the figures up for itself, and takes nothing from the code that worked them out.
pub fn is_sound(publication: Publication?) -> Bool {
  Publication { terms, figures, .. } = publication else return true
  totals = figures.holdings.map(holding => holding.quotas.sum(quota => quota.kg))
  figures.unassigned >= 0
    and totals.sum() + figures.unassigned == terms.allowed_catch
    and totals.all(total => total * 10_000 <= terms.allowed_catch * terms.cap.units)
}
