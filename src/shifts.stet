// How busy a morning is. Shifts differ only in who rises early and who leaves a remark.

pub type Shift = quiet | usual | rush

// When each shift's early risers first peek out, in minutes after five.
const quiet_minutes = [45, 60, 75, 90]
const usual_minutes = [15, 25, 34, 43, 51, 59, 66, 73, 80, 86, 92, 98]

const rush_minutes = [
  10, 14, 18, 22, 26, 30, 34, 38, 42, 46, 50, 54, 58, 62, 66, 70, 74, 78, 82, 86, 90, 94, 98, 102,
]

pub fn Shift.next(self) -> Shift {
  match self {
    :quiet => :usual
    :usual => :rush
    :rush => :quiet
  }
}

// The minute of the guest who is this far down the order of rising. Returns none for one who sleeps
// until the gong.
pub fn Shift.call_minute(self, rank: Size) -> Int? {
  match self {
    :quiet => try quiet_minutes.get(rank)
    :usual => try usual_minutes.get(rank)
    :rush => try rush_minutes.get(rank)
  }
}

pub fn Shift.has_train(self, rank: Size) -> Bool { self is not :quiet and rank % 2 == 1 }

pub fn Shift.has_time_to_write(self, has_train: Bool) -> Bool { not (self is :rush and has_train) }
