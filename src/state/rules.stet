// Every change to the stored data asks for any recount that it needs, and has to pass the rules.
// `State.rules` lists those by subject, and each one's function follows in the same order.
//
// To be proved of every route and job, a rule has its `proved require` in that list, and its
// function is `inline`.
part of state

pub State is saved_state.Stored {
  keeps_members = true
  keeps_jobs = true

  // Asks for recounts here, so that no route can forget to.
  fn add_to_change(before: State, edit after: State, edit tx: Tx) {
    var changed = Set<Text>()
    _ = after.statements.all_changes(before.statements, ((consultation, _), _, _) => {
      changed.add(consultation)
      true
    })

    _ = after.ballot_box.all_changes(before.ballot_box, vote => {
      changed.add(vote.consultation)
      true
    })

    for consultation in changed { recount.request(edit after, edit tx, consultation) }
  }

  fn rules(before: State, after: State, edit tx: Tx) {
    // A new table won't compile until it's listed here.
    State {
      consultations: _,
      statements: _,
      ballot_box: _,
      censuses: _,
      revisions: _,
      publications: _,
      duplicates_mended: _,
    } = after

    by_planner = access.is_planner(tx.role)
    change = Change { before, after, user_id: tx.user_id, by_planner, now: tx.now }

    // Consultations.
    var kept =
      tx.keeps_rule("only a planner changes a consultation", change.planners_run_consultations())
    proved require kept
    kept = tx.keeps_rule("closing isn't backdated", change.closing_is_not_backdated())
    proved require kept

    // Posting.
    kept =
      tx.keeps_rule("a new statement is live, and is its poster's", change.posts_are_own_and_live())
    proved require kept
    kept = tx.keeps_rule("a new statement or title shows something", change.new_words_show())
    proved require kept
    kept = tx.keeps_rule("a statement keeps its author's words", change.words_stand())
    proved require kept

    // Screening out and taking down.
    kept = tx.keeps_rule("only a planner screens out a statement", change.planners_screen())
    proved require kept
    kept = tx.keeps_rule(
      "only a planner takes a statement down or puts it back",
      change.planners_take_down(),
    )
    proved require kept
    kept = tx.keeps_rule("a duplicate names a live original", change.originals_are_live())
    proved require kept
    kept =
      tx.keeps_rule("a statement with duplicates stays live", change.leaves_no_duplicate_behind())
    proved require kept

    // Voting.
    kept = tx.keeps_rule("only its rider changes a vote", change.votes_are_own())
    proved require kept
    kept = tx.keeps_rule("no vote is removed", change.votes_stay())
    proved require kept
    kept = tx.keeps_rule("a vote is on someone else's live statement", change.votes_are_fair())
    proved require kept
    kept = tx.keeps_rule("a planner doesn't post or vote", change.only_riders_speak())
    proved require kept

    // Closing and publishing.
    kept = tx.keeps_rule("nobody posts or votes once it's closed", change.speaks_only_while_open())
    proved require kept
    kept = tx.keeps_rule(
      "a planner publishes a result once, when it's closed and counted",
      change.publishes_when_ready(),
    )
    proved require kept
    kept = tx.keeps_rule("a published consultation is final", change.published_is_final())
    proved require kept

    // An honest request can break a quota, so these have messages, which are sent with a 409.
    tx.guard_rule(
      "a rider's quota of statements",
      change.author_has_room(),
      message: "You can post at most 20 statements in a consultation.",
    )

    tx.guard_rule(
      "a consultation's quota of statements",
      change.consultation_has_room(),
      message: "A consultation can have at most 2,000 statements, apart from duplicates and takedowns.",
    )
  }
}

// `user_id` is "" for a job, a public route or the server's start.
type Change { before: read State, after: read State, user_id: Text, by_planner: Bool, now: Moment }

// Consultations.

inline fn Change.planners_run_consultations(self) -> Bool {
  @after.consultations.all_changes(@before.consultations, (_, _, _) => @by_planner)
}

inline fn Change.closing_is_not_backdated(self) -> Bool {
  @after.consultations.all_changes(@before.consultations, (_, earlier, later) => {
    closes_at = later?.closes_at else return true
    closes_at >= @now or earlier?.closes_at == closes_at
  })
}

// Posting.

inline fn Change.posts_are_own_and_live(self) -> Bool {
  @all_posts((_, posted) => posted.author == @user_id and posted.is_live())
}

// The stored types can't require this, since an earlier release saved some blanks.
inline fn Change.new_words_show(self) -> Bool {
  titles_show = @after.consultations.all_changes(@before.consultations, (_, earlier, later) => {
    earlier is not none or (later is some(opened) and shows_something(opened.title))
  })

  titles_show and @all_posts((_, posted) => shows_something(posted.text))
}

inline fn Change.words_stand(self) -> Bool {
  @after.statements.all_changes(@before.statements, (_, earlier, later) => {
    was = earlier else return true
    later is some(now) and now.text == was.text and now.author == was.author
  })
}

// Screening out and taking down.

// This refuses any other edit of a statement too.
inline fn Change.planners_screen(self) -> Bool {
  @after.statements.all_changes(@before.statements, (key, earlier, _) => {
    @by_planner or earlier is none or @mends(key)
  })
}

inline fn Change.planners_take_down(self) -> Bool {
  @after.statements.all_changes(@before.statements, (_, earlier, later) => {
    @by_planner or earlier is none or earlier?.is_taken_down == later?.is_taken_down
  })
}

// A link to an original can be broken from either end, so it takes this rule and the next.
inline fn Change.originals_are_live(self) -> Bool {
  @after.statements.all_changes(@before.statements, (key, _, later) => {
    original = later?.duplicate_of else return true
    @after.is_live(key.0, original) or @leaves_unmended(key)
  })
}

inline fn Change.leaves_no_duplicate_behind(self) -> Bool {
  @after.statements.all_changes(@before.statements, ((consultation, id), _, _) => {
    stops_being_live = @before.is_live(consultation, id) and not @after.is_live(consultation, id)
    not stops_being_live or @after.statements.count_by(it => it.original, (consultation, id)) == 0
  })
}

// Voting.

inline fn Change.votes_are_own(self) -> Bool { @all_votes(vote => vote.rider == @user_id) }

inline fn Change.votes_stay(self) -> Bool { @all_votes(vote => not vote.is_removed) }

inline fn Change.votes_are_fair(self) -> Bool {
  @all_votes(vote => {
    statement = @after.statements.get((vote.consultation, vote.statement)) else return false
    statement.is_live() and statement.author != vote.rider
  })
}

inline fn Change.only_riders_speak(self) -> Bool {
  not @by_planner or (@all_votes(_ => false) and @all_posts((_, _) => false))
}

// Closing and publishing.

inline fn Change.speaks_only_while_open(self) -> Bool {
  @all_votes(vote => @before.stage(vote.consultation, @now) is :open)
    and @all_posts((consultation, _) => @before.stage(consultation, @now) is :open)
}

inline fn Change.publishes_when_ready(self) -> Bool {
  @after.publications.all_changes(@before.publications, (consultation, _, _) => {
    @by_planner
      and @before.stage(consultation, @now) is :closed
      and recount.is_up_to_date(@before, consultation)
  })
}

inline fn Change.published_is_final(self) -> Bool {
  closing_stays = @after.consultations.all_changes(@before.consultations, (id, earlier, _) => {
    earlier is none or not @after.publications.has(id)
  })

  closing_stays and @after.statements.all_changes(@before.statements, (key, _, _) => {
    not @after.publications.has(key.0) or @mends(key)
  })
}

// Quotas.

inline fn Change.author_has_room(self) -> Bool {
  @after.statements.all_changes(@before.statements, ((consultation, _), _, _) => {
    @after.statements.count_by(it => it.author, (consultation, @user_id)) <= 20
  })
}

inline fn Change.consultation_has_room(self) -> Bool {
  @after.statements.all_changes(@before.statements, ((consultation, _), _, _) => {
    @after.statements.count_by(it => it.live, consultation) <= 2_000
  })
}

// What several rules ask.

// Whether `rule` holds for each new statement, which it's given with its consultation.
inline fn Change.all_posts(self, rule: fn(Str, Statement) -> Bool) -> Bool {
  @after.statements.all_changes(@before.statements, ((consultation, _), earlier, later) => {
    earlier is not none or (later is some(posted) and rule(consultation, posted))
  })
}

// Whether `rule` holds for each vote that was cast, changed or removed.
inline fn Change.all_votes(self, rule: fn(VoteChange) -> Bool) -> Bool {
  @after.ballot_box.all_changes(@before.ballot_box, rule)
}
