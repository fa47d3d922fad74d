// The routes that show what a consultation has found. Each reply has a part of its own, and is made
// from the last recount until the result is published. The terms of their claims are in
// results/terms.stet, and the lemmas that prove them are in proofs/results.stet.
part results/front_page, results/report, results/terms, proofs/results

import json { Json }
import server/http { Anyone, Request, Staff }
import server/verbs { Verbs }
import ./findings { Entry, Ranked, Stand }
import ./recount
import ./stage { Stage }
import ./state { Consultation, database, State }
import ./tally { Tally }
import ./verdict { Opinion, Share, Stance }

pub fn add_routes(edit router: http.Router<Text>) {
  router.read("GET /consultations/:consultation", show_front_page)
  router.read("GET /consultations/:consultation/report", show_report)
}

fn percent(share: Share) -> F64 { F64(share) / 100.0 }

// The report's lists of live statements. The front page has just the first.
type Section = common_ground | divisions | ranking | awaiting_votes
