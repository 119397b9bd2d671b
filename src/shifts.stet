// How busy a morning is. Shifts differ only in who rises early and who leaves a remark.

pub type Shift = quiet | usual | rush

const quiet_minutes = [45, 60, 75, 90]
const usual_minutes = [15, 25, 34, 43, 51, 59, 66, 73, 80, 86, 92, 98]

pub fn Shift.next(self) -> Shift {
  match self {
    :quiet => :usual
    :usual => :rush
    :rush => :quiet
  }
}

// When the guest who is this far down the order of rising first peeks out, in minutes after five.
// Returns none for one who sleeps until the gong.
pub fn Shift.call_minute(self, rank: Size) -> Int? {
  match self {
    :quiet => try quiet_minutes.get(rank)
    :usual => try usual_minutes.get(rank)
    :rush => if rank < 24 { 10 + 4 * rank } else { none }
  }
}

pub fn Shift.has_train(self, rank: Size) -> Bool { self is not :quiet and rank % 2 == 1 }

pub fn Shift.has_time_to_write(self, has_train: Bool) -> Bool { not (self is :rush and has_train) }
