// What the console remembers of a device, to keep the stages from going back to one that drops out.
import ./signals { Time }

pub type Standing = trusted | dead | back(since: Time)

// `heard_at` is the time of the latest news of the device, or none if it's taken for dead.
pub fn Standing.next(self, heard_at: Time?, probation_ms: Int, now: Time) -> Standing {
  // Each death starts probation over, and nothing else starts it.
  claim (result is :dead) == (heard_at is none)
  claim if self is :trusted and heard_at is not none { result is :trusted }

  // It runs from the first news after the death, and ends just when it has been served.
  claim if self is :dead and heard_at is some(first) {
    result == if now < first + probation_ms { :back(first) } else { :trusted }
  }

  claim if self is :back(first) and heard_at is not none {
    result == if now < first + probation_ms { self } else { :trusted }
  }

  latest = heard_at else return :dead
  since = match self {
    :trusted => return :trusted
    :dead => latest
    :back(earlier) => earlier
  }

  if now - since >= probation_ms { :trusted } else { :back(since) }
}
