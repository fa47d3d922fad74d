// The routes that show what a consultation has found.
import json { Json }
import server/http { Anyone, Request, Staff }
import server/verbs { Verbs }
import ./findings { Entry }
import ./recount
import ./state { database }
import ./tally { Tally }
import ./verdict { Opinion, Share }

pub fn add_routes(edit router: http.Router<Text>) {
  router.read("GET /consultations/:consultation", show_front_page)
  router.read("GET /consultations/:consultation/report", show_report)
}

fn percent(share: Share) -> F64 { F64(share) / 100.0 }

data Headline { id: Text, text: Text, support_percent: F64 }
data FrontPage is Json { title: Text, is_up_to_date: Bool, common_ground: List<Headline> }

fn show_front_page(_: Anyone, request: Request, consultation: Str) -> FrontPage {
  database.read(request, state => {
    title = state.consultation(consultation).title
    entries = state.live_entries(consultation, state.census(consultation))
    FrontPage {
      title,
      is_up_to_date: recount.is_up_to_date(state, consultation),
      common_ground: findings.common_ground(entries).map(ranked => Headline {
        id: ranked.entry.id,
        text: ranked.entry.text,
        support_percent: percent(ranked.support),
      }),
    }
  })
}

data CampView { riders: Int, quorum: Int }
data OpinionView { votes: Int, tally: Tally? }

// `camps` is in the same order as the report's.
data EntryView {
  id: Text,
  text: Text,
  support_percent: F64?,
  gap_percent: F64?,
  camps: List<OpinionView>,
}

data Report is Json {
  is_up_to_date: Bool,
  camps: List<CampView>,
  common_ground: List<EntryView>,
  divisions: List<EntryView>,
  ranking: List<EntryView>,
  awaiting_votes: List<EntryView>,
}

fn show_report(_: Staff<Text>, request: Request, consultation: Str) -> Report {
  database.read(request, state => {
    _ = state.consultation(consultation)
    census = state.census(consultation)
    entries = state.live_entries(consultation, census)
    Report {
      is_up_to_date: recount.is_up_to_date(state, consultation),
      camps: census.camps.map(camp => CampView {
        riders: camp.size,
        quorum: verdict.quorum(camp.size),
      }),
      common_ground: findings.common_ground(entries).map(ranked => describe(ranked.entry)),
      divisions: findings.divisions(entries).map(division => describe(division.entry)),
      ranking: findings.ranking(entries).map(ranked => describe(ranked.entry)),
      awaiting_votes: findings.awaiting_votes(entries).map(entry => describe(entry)),
    }
  })
}

fn describe(entry: Entry) -> EntryView {
  EntryView {
    id: entry.id,
    text: entry.text,
    support_percent: verdict.lowest_support(entry.opinions).map(share => percent(share)),
    gap_percent: verdict.division(entry.opinions).map(share => percent(share)),
    camps: entry.opinions.map(opinion => describe_opinion(opinion)),
  }
}

// A handful of votes would be a tiny camp by another name, so they aren't broken down.
fn describe_opinion(opinion: Opinion) -> OpinionView {
  claim if result.tally is some(shown) { shown.agree + shown.disagree + shown.pass >= 5 }

  OpinionView {
    votes: opinion.tally.total(),
    tally: if opinion.has_quorum() { opinion.tally } else { none },
  }
}
