// Who may do what. Anyone who signs up is a rider, and planners run the consultations.
import error

// The library stores a role as a number, and a higher one includes those below it.
pub const rider_role = 0
pub const planner_role = 1
pub const lead_planner_role = 2

pub fn is_planner(role: Int) -> Bool { role >= planner_role }

// A `Staff` route has tested this already, but the proofs of `State.rules` see only the change.
pub fn require_planner(role: Int) {
  if not is_planner(role) {
    fail error.forbidden("only a planner can do that", code: "not_a_planner")
  }
}

pub fn require_lead_planner(role: Int) {
  if role < lead_planner_role {
    fail error.forbidden("only the lead planner can do that", code: "not_lead_planner")
  }
}

// Planners decide what's screened out, so they don't also post or vote.
pub fn require_rider(role: Int) {
  if is_planner(role) {
    fail error.forbidden("only a rider can do that", code: "not_a_rider")
  }
}
