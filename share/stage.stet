// Where a list is in its procedure.

// Owners may object to a provisional list up to, but not at, its deadline. The office can withdraw
// one that has a mistake which no objection could mend, and everyone may read its reason.
pub type Stage = draft | provisional(deadline: Moment) | final | withdrawn(reason: Text)

pub fn Stage.takes_objections(self, now: Moment) -> Bool {
  self is :provisional(deadline) and now < deadline
}

// A deadline can't be brought forward, so a slip in its year would hold a list up for good.
pub const max_days_to_object = 90
