// Where a list is in its procedure.

// Owners may object to a provisional list up to, but not at, its deadline.
pub type Stage = draft | provisional(deadline: Moment) | final

pub fn Stage.takes_objections(self, now: Moment) -> Bool {
  self is :provisional(deadline) and now < deadline
}

// A deadline can't be brought forward, so a slip in its year would hold a list up for good.
pub const max_days_to_object = 90
