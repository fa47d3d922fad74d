// Votes, and how they're counted.

pub type Vote = agree | disagree | pass

// The votes on one statement. Someone who hasn't seen it is in none of the counts.
pub data Tally { agree: Size = 0, disagree: Size = 0, pass: Size = 0 }

pub fn Tally.total(self) -> Int { @agree + @disagree + @pass }
