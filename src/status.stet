// Where a person stands, and how that changes when they answer an invitation or leave.

pub type Status =
  | waiting
  | invited(expires_at: Moment)
  | member
  | lapsed
  | withdrawn  // from the line, or from an invitation before declines were saved as such
  | declined(expires_at: Moment)

pub fn Status.word(self) -> Text {
  match self {
    :waiting => "waiting"
    :invited(_) => "invited"
    :member => "member"
    :lapsed => "lapsed"
    :withdrawn | :declined(_) => "withdrawn"
  }
}

// Someone who has left may join again, at the back of a line.
pub fn Status.has_left(self) -> Bool { self is :lapsed | :withdrawn | :declined(_) }

pub type Refusal = not_invited | lapsed | is_member | not_declined

// Accepting twice does no harm.
pub fn Status.after_accepting(self, now: Moment) -> Status {
  claim succeeds == (self is :member or (self is :invited(deadline) and now < deadline))
  claim if succeeds { result is :member }

  match self {
    :invited(expires_at) if now < expires_at => :member
    :member => :member
    // The job that marks an invitation as lapsed may run late.
    :invited(_) | :lapsed => fail Refusal.lapsed
    :waiting | :withdrawn | :declined(_) => fail Refusal.not_invited
  }
}

// Gives up a place in line, or declines an invitation.
pub fn Status.after_withdrawing(self) -> Status {
  match self {
    :waiting => :withdrawn
    :invited(expires_at) => :declined(expires_at)
    :lapsed | :withdrawn | :declined(_) => self
    :member => fail Refusal.is_member
  }
}

// Takes back a decline. Doing so twice does no harm.
pub fn Status.after_restoring(self, now: Moment) -> Status {
  claim succeeds == (self is :invited(_) or (self is :declined(deadline) and now < deadline))
  claim if succeeds {
    result is :invited(kept) and (self == result or self == :declined(kept))
  }

  match self {
    :declined(expires_at) if now < expires_at => :invited(expires_at)
    :invited(_) => self
    :declined(_) => fail Refusal.lapsed
    :waiting | :member | :lapsed | :withdrawn => fail Refusal.not_declined
  }
}

test "an invitation can be accepted until just before its deadline" {
  deadline = Moment.epoch() + 72h
  expect Status.invited(deadline).after_accepting(deadline - 1ms) == :member
  expect Status.invited(deadline).after_accepting(deadline) fails :lapsed
}

test "a decline can be taken back until just before the deadline" {
  deadline = Moment.epoch() + 72h
  expect Status.declined(deadline).after_restoring(deadline - 1ms) == :invited(deadline)
  expect Status.declined(deadline).after_restoring(deadline) fails :lapsed
}
