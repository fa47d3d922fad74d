// The report, which shows planners the camps and what they think of every statement.
part of results

pub data StandView { id: Text, text: Text }

pub data CampView {
  riders: Int,
  quorum: Int,
  stands_for: List<StandView>,
  stands_against: List<StandView>,
}

pub data OpinionView { votes: Int, tally: Tally? }

// `camps` is in the same order as the report's.
pub data EntryView {
  id: Text,
  text: Text,
  support_percent: F64?,
  gap_percent: F64?,
  camps: List<OpinionView>,
}

pub data TakenDownView { id: Text, text: Text }

pub data Report is Json {
  is_up_to_date: Bool,
  camps: List<CampView>,
  common_ground: List<EntryView>,
  divisions: List<EntryView>,
  ranking: List<EntryView>,
  awaiting_votes: List<EntryView>,
  taken_down: List<TakenDownView>?,  // none if it was published before there were takedowns
}

fn show_report(_: Staff<Text>, request: Request, consultation: Str) -> Report {
  database.read(request, state => report(state, consultation))
}

pub fn report(state: State, consultation: Str) -> Report {
  claim if state.publications.row(consultation) is some(published) {
    succeeds and identical(result, published.report)
  } else {
    fails == (state.consultations.row(consultation) is none)
      and if report_from_recount(state, consultation) returns current {
        succeeds and identical(result, current)
      }
  }

  state.publications.read(consultation, published => published.report)
    else report_from_recount(state, consultation)
}

pub fn report_from_recount(state: State, consultation: Str) -> Report {
  claim fails == (state.consultations.row(consultation) is none)
  claim if succeeds {
    result.is_up_to_date == recount.is_up_to_date(state, consultation)
  }

  claim if succeeds {
    is_section(state, consultation, result.common_ground, :common_ground)
      and is_section(state, consultation, result.divisions, :divisions)
      and is_section(state, consultation, result.ranking, :ranking)
      and is_section(state, consultation, result.awaiting_votes, :awaiting_votes)
  }

  claim if succeeds {
    every camp in result.camps { camp.riders >= 10 }
  }

  claim if succeeds {
    result.camps.map(camp => camp.riders) == state.census(consultation).camps.map(camp => camp.size)
  }

  claim if succeeds {
    every at, camp in result.camps {
      are_stands(state, consultation, camp.stands_for, at, :in_favor)
        and are_stands(state, consultation, camp.stands_against, at, :against)
    }
  }

  claim if succeeds {
    result.taken_down is some(views) and lists_taken_down(state, consultation, views)
  }

  _ = state.consultation(consultation)
  census = state.census(consultation)
  entries = state.live_entries(consultation, census)
  shown = Report {
    is_up_to_date: recount.is_up_to_date(state, consultation),
    camps: List.filled_by(census.camps.size, at => CampView {
      riders: census.camps[at].size,
      quorum: verdict.quorum(census.camps[at].size),
      stands_for: describe_stands(entries, at, :in_favor),
      stands_against: describe_stands(entries, at, :against),
    }),
    common_ground: describe_section(entries, :common_ground),
    divisions: describe_section(entries, :divisions),
    ranking: describe_section(entries, :ranking),
    awaiting_votes: describe_section(entries, :awaiting_votes),
    taken_down: describe_taken_down(state, consultation),
  }

  // The same lemma leads from each section's entries to the saved data.
  proof section_is_right(state, consultation, entries, shown.common_ground, :common_ground)
  proof section_is_right(state, consultation, entries, shown.divisions, :divisions)
  proof section_is_right(state, consultation, entries, shown.ranking, :ranking)
  proof section_is_right(state, consultation, entries, shown.awaiting_votes, :awaiting_votes)
  prove every at, camp in shown.camps {
    are_stands(state, consultation, camp.stands_for, at, :in_favor)
      and are_stands(state, consultation, camp.stands_against, at, :against)
  } by {
    stands_are_right(state, consultation, entries, camp.stands_for, at, :in_favor)
    stands_are_right(state, consultation, entries, camp.stands_against, at, :against)
  }

  shown
}

// Returns the statements that are taken down, oldest first. Only planners may be sent these.
fn describe_taken_down(state: State, consultation: Str) -> List<TakenDownView> {
  claim lists_taken_down(state, consultation, result)

  rows = state.statements.all_with_key(it => it.taken_down, consultation).to_list()
  spec indexed = state.statements.rows_with(it => it.taken_down, consultation)
  prove every (key, _) in rows { indexed.has(key) }
  prove every (key, row) in rows {
    key.0 == consultation and state.statements.row(key) == row and row.is_taken_down
  }

  prove every id: Text {
    if state.has_taken_down(consultation, id) { indexed.has((consultation, id)) }
  }

  rows.map((((_, id), statement)) => TakenDownView { id, text: statement.text })
}

const max_stands = 3

fn describe_stands(entries: [Entry], camp: Size, stance: Stance) -> List<StandView> {
  claim any found: List<Stand> {
    findings.are_all_stands(found, entries, camp, stance) and shows_first_three(result, found)
  }

  findings.stands(entries, camp, stance)
    .first_items(max_stands)
    .map(stand => StandView { id: stand.entry.id, text: stand.entry.text })
}

fn listed_in(entries: [Entry], section: Section) -> List<Entry> {
  claim is_listing(result, entries, section)

  match section {
    :common_ground => findings.common_ground(entries).map(ranked => ranked.entry)
    :divisions => {
      found = findings.divisions(entries)
      prove every at in 1..found.size {
        may_precede(:divisions, found[at - 1].entry.opinions, found[at].entry.opinions)
      }

      found.map(division => division.entry)
    }
    :ranking => {
      proof keeps_rank_order(findings.ranking(entries))
      findings.ranking(entries).map(ranked => ranked.entry)
    }
    :awaiting_votes => findings.awaiting_votes(entries)
  }
}

fn describe_section(entries: [Entry], section: Section) -> List<EntryView> {
  claim any listed: List<Entry> {
    describes_all(result, listed) and is_listing(listed, entries, section)
  }

  listed_in(entries, section).map(entry => describe(entry))
}

fn describe(entry: Entry) -> EntryView {
  claim result.id == entry.id
    and result.text == entry.text
    and shows_opinions(result, entry.opinions)

  EntryView {
    id: entry.id,
    text: entry.text,
    support_percent: verdict.lowest_support(entry.opinions).map(share => percent(share)),
    gap_percent: verdict.division(entry.opinions).map(share => percent(share)),
    camps: entry.opinions.map(opinion => describe_opinion(opinion)),
  }
}

// A handful of votes would be a tiny camp by another name, so they aren't broken down.
fn describe_opinion(opinion: Opinion) -> OpinionView {
  claim if result.tally is some(shown) { shown.agree + shown.disagree + shown.pass >= 5 }
  claim shows_opinion(result, opinion)

  OpinionView {
    votes: opinion.tally.total(),
    tally: if opinion.has_quorum() { opinion.tally } else { none },
  }
}
