// The routes by which a planner publishes a closed consultation's result, and anyone reads it.
import error
import json { Json }
import server/http { Anyone, Request, Response, Staff }
import server/verbs { Verbs }
import ./access
import ./recount
import ./results { CampView, EntryView, FrontPage, Report }
import ./state { database, State }

pub fn add_routes(edit router: http.Router<Text>) {
  router.write("POST /consultations/:consultation/publish", publish)
  router.read("GET /consultations/:consultation/result", show_result)
}

pub data PublicResult is Json {
  title: Text,
  closes_at: Moment,
  published_at: Moment,
  voters: Int?,
  statements: Int,
  unranked: Int,
  camps: List<CampView>,
  common_ground: List<EntryView>,
  divisions: List<EntryView>,
}

// The replies themselves are saved, and not just the census, because a later release may draw other
// verdicts from the same tallies.
pub data Publication { front_page: FrontPage, report: Report, result: PublicResult }

fn publish(planner: Staff<Text>, request: Request, consultation: Str) -> Response {
  database.write(request, planner, (state, tx) => {
    access.require_planner(tx.role)
    publish_once(edit state, consultation, tx.now)
    http.empty(204)
  })
}

pub fn publish_once(edit state: State, consultation: Str, now: Moment) {
  claim if succeeds { state.publications.row(consultation) is not none }
  claim if succeeds and (old state).stage(consultation, now) is :closed {
    state.publications.row(consultation) is some(saved)
      and identical(saved, publication_of(old state, consultation, now))
  }

  _ = state.consultation(consultation)
  match state.stage(consultation, now) {
    :open => fail error.conflict("this consultation is still open", code: "not_closed")
    :published => {}
    :closed => {
      if not recount.is_up_to_date(state, consultation) {
        fail error.conflict("the votes are still being counted", code: "counting")
      }

      state.publications.insert(consultation, publication_of(state, consultation, now))
    }
  }
}

fn publication_of(state: State, consultation: Str, now: Moment) -> Publication {
  claim if succeeds {
    identical(result.report, results.report_from_recount(state, consultation))
      and identical(result.front_page, FrontPage {
        ..results.front_page_from_recount(state, consultation, now),
        stage: :published,
      })
  }

  claim if succeeds {
    identical(result.result.camps, result.report.camps)
      and identical(result.result.common_ground, result.report.common_ground)
      and identical(result.result.divisions, result.report.divisions)
  }

  // Only the report has anything that's taken down, and only planners are sent that.
  claim if succeeds {
    (every headline in result.front_page.common_ground {
      may_show(state, consultation, headline.id, headline.text)
    })
      and (every view in result.result.common_ground {
        may_show(state, consultation, view.id, view.text)
      })
      and (every view in result.result.divisions {
        may_show(state, consultation, view.id, view.text)
      })
      and every camp in result.result.camps {
        (every view in camp.stands_for { may_show(state, consultation, view.id, view.text) })
          and every view in camp.stands_against {
            may_show(state, consultation, view.id, view.text)
          }
      }
  }

  front_page = results.front_page_from_recount(state, consultation, now)
  report = results.report_from_recount(state, consultation)
  Publication {
    front_page: FrontPage { ..front_page, stage: :published },
    report,
    result: PublicResult {
      title: front_page.title,
      closes_at: front_page.closes_at else panic("a closed consultation has a closing time"),
      published_at: now,
      voters: if report.camps.is_empty() { none } else { report.camps.sum(camp => camp.riders) },
      statements: report.ranking.size + report.awaiting_votes.size,
      unranked: report.awaiting_votes.size,
      camps: report.camps,
      common_ground: report.common_ground,
      divisions: report.divisions,
    },
  }
}

fn show_result(_: Anyone, request: Request, consultation: Str) -> PublicResult {
  database.read(request, state => public_result(state, consultation))
}

pub fn public_result(state: State, consultation: Str) -> PublicResult {
  claim succeeds
    == (state.consultations.row(consultation) is not none
      and state.publications.row(consultation) is not none)
  claim if succeeds {
    state.publications.row(consultation) is some(published) and identical(result, published.result)
  }

  _ = state.consultation(consultation)
  state.publications.read(consultation, published => published.result)
    else fail error.new(404, "the result hasn't been published", code: "not_published")
}

// The terms of the claims.

spec fn may_show(state: State, consultation: Str, id: Str, text: Str) -> Bool {
  state.text_of(consultation, id) == text and not state.has_taken_down(consultation, id)
}
