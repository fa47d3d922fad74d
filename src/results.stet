// The routes that show what a consultation has found.
import json { Json }
import server/http { Anyone, Request }
import server/verbs { Verbs }
import ./findings
import ./recount
import ./state { database }
import ./verdict { Share }

pub fn add_routes(edit router: http.Router<Text>) {
  router.read("GET /consultations/:consultation", show_front_page)
}

fn percent(share: Share) -> F64 { F64(share) / 100.0 }

data Headline { id: Text, text: Text, support_percent: F64 }
data FrontPage is Json { title: Text, is_up_to_date: Bool, common_ground: List<Headline> }

fn show_front_page(_: Anyone, request: Request, consultation: Str) -> FrontPage {
  database.read(request, state => {
    title = state.consultation(consultation).title
    entries = state.live_entries(consultation, state.census(consultation))
    FrontPage {
      title,
      is_up_to_date: recount.is_up_to_date(state, consultation),
      common_ground: findings.common_ground(entries).map(ranked => Headline {
        id: ranked.entry.id,
        text: ranked.entry.text,
        support_percent: percent(ranked.support),
      }),
    }
  })
}
