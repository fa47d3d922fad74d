// The steps from a list of entries to what a reply lists. Their terms are in results/terms.stet.
part of results

proof fn lists_entries(
  state: State,
  consultation: Str,
  entries: [Entry],
  listed: [Entry],
  section: Section,
) {
  require state.are_live_ids(consultation, entries.map(entry => entry.id))
  require every entry in entries {
    entry.opinions == saved_opinions(state, consultation, entry.id)
  }

  require is_listing(listed, entries, section)

  claim lists_just(state, consultation, listed.map(entry => entry.id), section)
  claim is_in_order(state, consultation, listed.map(entry => entry.id), section)
  claim every entry in listed { entries.has(entry) }

  prove every entry in listed {
    identical(entry.opinions[..], saved_opinions(state, consultation, entry.id))
  }

  wanted = entries.filter(entry => belongs_in(section, entry.opinions))
  prove entries.all_distinct(entry => entry.id)
  prove wanted.all_distinct(entry => entry.id)
  permutation_distinct(listed, wanted, entry => entry.id)
  prove listed.map(entry => entry.id).all_distinct(id => id)
  prove every entry in entries { listed.has(entry) == belongs_in(section, entry.opinions) }
  prove every entry in entries {
    if belongs_in(section, entry.opinions) { listed.map(each => each.id).has(entry.id) }
  }

  prove every id in entries.map(entry => entry.id) {
    if belongs_in(section, saved_opinions(state, consultation, id)) {
      listed.map(each => each.id).has(id)
    }
  }
}

proof fn keeps_rank_order(list: [Ranked]) {
  require findings.is_in_rank_order(list)

  claim every at in 1..list.size {
    verdict.is_as_well_supported(list[at - 1].entry.opinions, list[at].entry.opinions)
  }
}

proof fn section_is_right(
  state: State,
  consultation: Str,
  entries: [Entry],
  views: [EntryView],
  section: Section,
) {
  require are_saved_entries(state, consultation, entries)
  require any listed: List<Entry> {
    describes_all(views, listed) and is_listing(listed, entries, section)
  }

  claim is_section(state, consultation, views, section)

  prove every listed: List<Entry> {
    if describes_all(views, listed) and is_listing(listed, entries, section) {
      is_section(state, consultation, views, section)
    }
  } by {
    lists_entries(state, consultation, entries, listed, section)
  }
}

proof fn stands_are_right(
  state: State,
  consultation: Str,
  entries: [Entry],
  views: [StandView],
  camp: Int,
  stance: Stance,
) {
  require are_saved_entries(state, consultation, entries)
  require any found: List<Stand> {
    findings.are_all_stands(found, entries, camp, stance) and shows_first_three(views, found)
  }

  claim are_stands(state, consultation, views, camp, stance)

  prove every found: List<Stand> {
    if findings.are_all_stands(found, entries, camp, stance) and shows_first_three(views, found) {
      are_stands(state, consultation, views, camp, stance)
    }
  } by {
    stands_are_saved(state, consultation, entries, found, camp, stance)
    first_three_are_right(state, consultation, found, views, camp, stance)
  }
}

proof fn stands_are_saved(
  state: State,
  consultation: Str,
  entries: [Entry],
  found: [Stand],
  camp: Int,
  stance: Stance,
) {
  require are_saved_entries(state, consultation, entries),
    findings.are_all_stands(found, entries, camp, stance)

  claim are_saved_stands(state, consultation, found, camp, stance)

  listed = found.map(stand => stand.entry)
  wanted = entries.filter(entry => verdict.takes_stance(entry.opinions, camp, stance))
  prove entries.all_distinct(entry => entry.id)
  prove wanted.all_distinct(entry => entry.id)
  permutation_distinct(listed, wanted, entry => entry.id)
  prove every entry in listed {
    entries.has(entry) and verdict.takes_stance(entry.opinions, camp, stance)
  }

  prove every entry in entries {
    if verdict.takes_stance(entry.opinions, camp, stance) {
      any stand in found { stand.entry.id == entry.id }
    }
  }
}

proof fn first_three_are_right(
  state: State,
  consultation: Str,
  found: [Stand],
  views: [StandView],
  camp: Int,
  stance: Stance,
) {
  require are_saved_stands(state, consultation, found, camp, stance),
    shows_first_three(views, found)
  require every at in 0..found.size {
    every earlier in 0..at { found[earlier].margin >= found[at].margin }
  }

  claim are_stands(state, consultation, views, camp, stance)
}
