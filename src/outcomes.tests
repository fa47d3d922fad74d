// Helpers for the tests of what comes of some votes. Hundreds of riders would take too long to sign
// up, so these give the votes straight to the search, or put them in a State.
import ./camp { Camp }
import ./census { Census }
import ./clustering { find_camps }
import ./results { EntryView, Report }
import ./samples { ballots_of, Bloc, store_votes }
import ./state { Consultation, State, Statement }
import ./verdict

pub fn camps_among(blocs: [Bloc]) -> List<Camp> { find_camps(ballots_of(blocs), blocs[0].1.size) }

pub fn is_common_ground(camps: [Camp], statement: Size) -> Bool {
  verdict.is_common_ground(camps.map(camp => camp.opinion(statement)))
}

pub fn is_division(camps: [Camp], statement: Size) -> Bool {
  verdict.division(camps.map(camp => camp.opinion(statement))) is not none
}

// Returns a State with one consultation, "route", whose statements are S1, S2 and so on.
pub fn state_with(blocs: [Bloc]) -> State {
  var state = State()
  state.consultations.insert("route", Consultation { title: "Route 12" })
  ids = List.filled_by(blocs[0].1.size, at => at.zero_pad(3))
  for at, id in ids {
    state.statements.insert(("route", id), Statement { author: "author", text: "S{at + 1}" })
  }

  store_votes(edit state.ballot_box, "route", ids, blocs)
  state
}

// Recounts the votes. The front page has to have the report's common ground.
pub fn recounted_report(edit state: State) -> Report {
  ids = state.live_ids("route")
  state.censuses.put("route", Census(ids, state.ballot_box.anonymous_ballots("route", ids)))
  report = results.report(state, "route")
  expect results.front_page(state, "route", Moment.epoch()).common_ground
      .map(headline => headline.text)
    == texts(report.common_ground)
  report
}

pub fn report_on(blocs: [Bloc]) -> Report {
  var state = state_with(blocs)
  recounted_report(edit state)
}

pub fn texts(section: [EntryView]) -> List<Text> { section.map(entry => entry.text) }

pub fn camp_sizes(report: Report) -> List<Int> { report.camps.map(camp => camp.riders) }

// Returns the statements' texts from S`first` to S`last`.
pub fn numbered(first: Int, last: Int) -> List<Text> {
  List.filled_by(last - first + 1, at => "S{first + at}")
}
