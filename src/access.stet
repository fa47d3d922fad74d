// Who may do what. Anyone who signs up is a rider, and planners run the consultations.

// The library stores a role as a number, and a higher one includes those below it.
pub const rider_role = 0
pub const planner_role = 1
pub const lead_planner_role = 2

pub fn is_planner(role: Int) -> Bool { role >= planner_role }
