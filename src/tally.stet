// Votes, and how they're counted.

pub type Vote = agree | disagree | pass

// The votes on one statement. Someone who hasn't seen it is in none of the counts.
pub data Tally { agree: Size = 0, disagree: Size = 0, pass: Size = 0 }

pub fn Tally.total(self) -> Int { @agree + @disagree + @pass }

pub fn Tally.count(self, vote: Vote) -> Size {
  match vote {
    :agree => @agree
    :disagree => @disagree
    :pass => @pass
  }
}

// A negative `amount` takes votes away.
pub fn Tally.add(edit self, vote: Vote, amount: Int) {
  match vote {
    :agree => @agree += amount
    :disagree => @disagree += amount
    :pass => @pass += amount
  }
}

pub fn Tally.plus(self, other: Tally) -> Tally {
  Tally {
    agree: @agree + other.agree,
    disagree: @disagree + other.disagree,
    pass: @pass + other.pass,
  }
}

pub fn Tally.minus(self, other: Tally) -> Tally {
  Tally {
    agree: @agree - other.agree,
    disagree: @disagree - other.disagree,
    pass: @pass - other.pass,
  }
}
