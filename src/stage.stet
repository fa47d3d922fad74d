// A consultation's stages, and the time at which it closes.
import error
import time

pub type Stage = open | closed | published

pub fn Stage.require_open(self) {
  if self is not :open {
    fail error.conflict("this consultation has closed", code: "closed")
  }
}

pub fn Stage.require_unpublished(self) {
  if self is :published {
    fail error.conflict("this consultation's result has been published", code: "published")
  }
}

// A change knows the time only to the millisecond, so without the rounding it could take a vote
// just after the closing time.
pub fn has_come(closes_at: Moment?, now: Moment) -> Bool {
  closes_at is some(moment) and moment.round_down(1ms) <= now
}

// Returns the closing time to save when a planner asks for `wanted`, which can't be backdated.
pub fn closing_time(wanted: Moment?, current: Moment?, now: Moment) -> Moment? {
  // Asking for a time that has passed always closes it, and never moves the time at which it
  // closed.
  claim if wanted is some(asked) and asked <= now {
    has_come(result, now)
      and if current is some(closed_at) and closed_at <= now { result == current }
  }

  claim if not has_come(wanted, now) { result == wanted }

  if not has_come(wanted, now) { wanted } else if has_come(current, now) { current } else { now }
}

// A time as a planner sends it.
pub data SentTime { moment: Moment }

pub SentTime is Shown {
  fn text(self) -> Text { time.format(@moment) }
}

pub SentTime is FromText {
  misfit = "must be an RFC 3339 time with an offset, such as 2027-06-01T17:00:00+02:00"

  // `time.parse` takes more than RFC 3339 does: a space for the T, and offsets like +02 or +0200.
  fn read(text: Str) -> SentTime? {
    moment = try time.parse(text)
    has_whole_offset = text[text.size - 1] is 'Z' | 'z' or text[text.size - 6] is '+' | '-'
    if has_whole_offset and not text.has(' ') { SentTime { moment } } else { none }
  }
}
