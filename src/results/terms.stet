// The terms of the claims about the front page and the report. Each subject starts with what a
// reply promises, and ends with any terms that only lead up to that.
part of results

// The saved data.

spec fn saved_opinions(state: State, consultation: Str, id: Str) -> [Opinion] {
  if state.censuses.row(consultation) is some(census) { census.opinions_of(id) } else { [] }
}

// `entries` has each live statement once, with its words and its saved opinions.
spec fn are_saved_entries(state: State, consultation: Str, entries: [Entry]) -> Bool {
  state.are_live_ids(consultation, entries.map(entry => entry.id)) and every entry in entries {
    state.text_of(consultation, entry.id) == entry.text
      and entry.opinions == saved_opinions(state, consultation, entry.id)
  }
}

// Which statements a section lists, and in what order.

spec fn is_section(state: State, consultation: Str, views: [EntryView], section: Section) -> Bool {
  ids = views.map(view => view.id)
  lists_just(state, consultation, ids, section)
    and is_in_order(state, consultation, ids, section)
    and every view in views {
      state.text_of(consultation, view.id) == view.text
        and shows_opinions(view, saved_opinions(state, consultation, view.id))
    }
}

// `ids` has each live statement that belongs in the section once, and no others.
spec fn lists_just(state: State, consultation: Str, ids: [Text], section: Section) -> Bool {
  ids.all_distinct(id => id) and every id: Text {
    ids.has(id)
      == (state.has_live(consultation, id)
        and belongs_in(section, saved_opinions(state, consultation, id)))
  }
}

spec fn belongs_in(section: Section, opinions: [Opinion]) -> Bool {
  match section {
    :common_ground => verdict.all_camps_agree(opinions)
    :divisions => verdict.camps_are_opposed(opinions)
    :ranking => verdict.all_camps_judged(opinions)
    :awaiting_votes => not verdict.all_camps_judged(opinions)
  }
}

spec fn is_in_order(state: State, consultation: Str, ids: [Text], section: Section) -> Bool {
  every at in 1..ids.size {
    may_precede(
      section,
      saved_opinions(state, consultation, ids[at - 1]),
      saved_opinions(state, consultation, ids[at]),
    )
  }
}

spec fn may_precede(section: Section, first: [Opinion], second: [Opinion]) -> Bool {
  match section {
    :common_ground | :ranking => verdict.is_as_well_supported(first, second)
    :divisions => any sharper: Share {
      verdict.is_widest_gap(sharper, first)
        and any milder: Share { milder <= sharper and verdict.is_widest_gap(milder, second) }
    }
    :awaiting_votes => true
  }
}

// `listed` has the entries that belong in the section, in its order.
spec fn is_listing(listed: [Entry], entries: [Entry], section: Section) -> Bool {
  is_permutation(listed, entries.filter(entry => belongs_in(section, entry.opinions)))
    and every at in 1..listed.size {
      may_precede(section, listed[at - 1].opinions, listed[at].opinions)
    }
}

// What's shown of each statement.

spec fn shows_opinions(view: EntryView, opinions: [Opinion]) -> Bool {
  (view.support_percent is not none) == verdict.all_camps_judged(opinions)
    and (if view.support_percent is some(shown) { is_support(shown, opinions) })
    and (view.gap_percent is not none) == verdict.camps_are_opposed(opinions)
    and (if view.gap_percent is some(shown) { is_gap(shown, opinions) })
    and view.camps.size == opinions.size
    and every at, opinion in opinions { shows_opinion(view.camps[at], opinion) }
}

spec fn shows_opinion(view: OpinionView, opinion: Opinion) -> Bool {
  view.votes == opinion.tally.agree + opinion.tally.disagree + opinion.tally.pass
    and view.tally == if verdict.enough_voted(opinion) { some(opinion.tally) } else { none }
}

spec fn is_support(shown: F64, opinions: [Opinion]) -> Bool {
  any share: Share {
    verdict.is_lowest_share(share, opinions) and identical(shown, percent(share))
  }
}

spec fn is_gap(shown: F64, opinions: [Opinion]) -> Bool {
  any gap: Share {
    verdict.is_widest_gap(gap, opinions) and identical(shown, percent(gap))
  }
}

spec fn describes_all(views: [EntryView], listed: [Entry]) -> Bool {
  views.size == listed.size and every at, entry in listed {
    views[at].id == entry.id
      and views[at].text == entry.text
      and shows_opinions(views[at], entry.opinions)
  }
}

// What a camp stands for and against.

// `views` has the camp's three stands that have the largest margins, in that order, or all of them
// if it has fewer.
spec fn are_stands(
  state: State,
  consultation: Str,
  views: [StandView],
  camp: Int,
  stance: Stance,
) -> Bool {
  views.size <= 3
    and views.all_distinct(view => view.id)
    and (every view in views {
      is_stand(state, consultation, view.id, camp, stance)
        and state.text_of(consultation, view.id) == view.text
    })
    and (every at in 1..views.size {
      stands_out_as_far(state, consultation, views[at - 1].id, views[at].id, camp, stance)
    })
    and every id: Text {
      if is_stand(state, consultation, id, camp, stance)
          and not (any view in views { view.id == id }) {
        views.size == 3 and stands_out_as_far(state, consultation, views[2].id, id, camp, stance)
      }
    }
}

spec fn is_stand(state: State, consultation: Str, id: Str, camp: Int, stance: Stance) -> Bool {
  state.has_live(consultation, id)
    and verdict.takes_stance(saved_opinions(state, consultation, id), camp, stance)
}

spec fn stands_out_as_far(
  state: State,
  consultation: Str,
  first: Str,
  second: Str,
  camp: Int,
  stance: Stance,
) -> Bool {
  any wider: Int {
    verdict.is_margin(wider, saved_opinions(state, consultation, first), camp, stance)
      and any narrower: Int {
        narrower <= wider
          and verdict.is_margin(narrower, saved_opinions(state, consultation, second), camp, stance)
      }
  }
}

// `found` has each of the camp's stands once, with its words and its margin.
spec fn are_saved_stands(
  state: State,
  consultation: Str,
  found: [Stand],
  camp: Int,
  stance: Stance,
) -> Bool {
  found.all_distinct(stand => stand.entry.id)
    and (every stand in found {
      is_stand(state, consultation, stand.entry.id, camp, stance)
        and state.text_of(consultation, stand.entry.id) == stand.entry.text
        and verdict.is_margin(
          stand.margin,
          saved_opinions(state, consultation, stand.entry.id),
          camp,
          stance,
        )
    })
    and every id: Text {
      if is_stand(state, consultation, id, camp, stance) {
        any stand in found { stand.entry.id == id }
      }
    }
}

spec fn shows_first_three(views: [StandView], found: [Stand]) -> Bool {
  views.size == min(found.size, 3) and every at, view in views {
    view.id == found[at].entry.id and view.text == found[at].entry.text
  }
}

// What's taken down.

// `views` has each statement that's taken down once, with its words, and no others.
spec fn lists_taken_down(state: State, consultation: Str, views: [TakenDownView]) -> Bool {
  ids = views.map(view => view.id)
  ids.all_distinct(id => id)
    and (every id: Text { ids.has(id) == state.has_taken_down(consultation, id) })
    and every view in views { state.text_of(consultation, view.id) == view.text }
}
