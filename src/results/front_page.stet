// The front page, which shows anyone the common ground.
part of results

pub data Headline { id: Text, text: Text, support_percent: F64 }

pub data FrontPage is Json {
  title: Text,
  stage: Stage,
  closes_at: Moment?,
  is_up_to_date: Bool,
  common_ground: List<Headline>,
}

fn show_front_page(_: Anyone, request: Request, consultation: Str) -> FrontPage {
  now = Clock.now()
  database.read(request, state => front_page(state, consultation, now))
}

pub fn front_page(state: State, consultation: Str, now: Moment) -> FrontPage {
  claim if state.publications.row(consultation) is some(published) {
    succeeds and identical(result, published.front_page)
  } else {
    fails == (state.consultations.row(consultation) is none)
      and if front_page_from_recount(state, consultation, now) returns page {
        succeeds and identical(result, page)
      }
  }

  state.publications.read(consultation, published => published.front_page)
    else front_page_from_recount(state, consultation, now)
}

pub fn front_page_from_recount(state: State, consultation: Str, now: Moment) -> FrontPage {
  claim fails == (state.consultations.row(consultation) is none)
  claim if succeeds {
    result.is_up_to_date == recount.is_up_to_date(state, consultation)
  }

  claim if succeeds {
    lists_just(
      state,
      consultation,
      result.common_ground.map(headline => headline.id),
      :common_ground,
    )
  }

  claim if succeeds {
    every headline in result.common_ground {
      state.text_of(consultation, headline.id) == headline.text
        and is_support(headline.support_percent, saved_opinions(state, consultation, headline.id))
    }
  }

  claim if succeeds {
    is_in_order(
      state,
      consultation,
      result.common_ground.map(headline => headline.id),
      :common_ground,
    )
  }

  Consultation { title, closes_at } = state.consultation(consultation)
  entries = state.live_entries(consultation, state.census(consultation))
  found = findings.common_ground(entries)
  proof keeps_rank_order(found)
  proof lists_entries(
    state,
    consultation,
    entries,
    found.map(ranked => ranked.entry),
    :common_ground,
  )
  common_ground = found.map(ranked => Headline {
    id: ranked.entry.id,
    text: ranked.entry.text,
    support_percent: percent(ranked.support),
  })

  prove identical(
    common_ground.map(headline => headline.id),
    found.map(ranked => ranked.entry).map(entry => entry.id),
  )
  FrontPage {
    title,
    stage: state.stage(consultation, now),
    closes_at,
    is_up_to_date: recount.is_up_to_date(state, consultation),
    common_ground,
  }
}
