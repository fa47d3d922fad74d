// The steps from a list of entries to what a reply lists.
part of results

proof fn lists_entries(
  state: State,
  consultation: Str,
  entries: [Entry],
  listed: [Entry],
  section: Section,
) {
  require state.are_live_ids(consultation, entries.map(entry => entry.id))
  require every entry in entries {
    entry.opinions == saved_opinions(state, consultation, entry.id)
  }

  require is_permutation(listed, entries.filter(entry => belongs_in(section, entry.opinions)))

  claim lists_just(state, consultation, listed.map(entry => entry.id), section)
  claim every entry in listed { entries.has(entry) }

  wanted = entries.filter(entry => belongs_in(section, entry.opinions))
  prove entries.all_distinct(entry => entry.id)
  prove wanted.all_distinct(entry => entry.id)
  permutation_distinct(listed, wanted, entry => entry.id)
  prove listed.map(entry => entry.id).all_distinct(id => id)
  prove every entry in entries { listed.has(entry) == belongs_in(section, entry.opinions) }
  prove every entry in entries {
    if belongs_in(section, entry.opinions) { listed.map(each => each.id).has(entry.id) }
  }

  prove every id in entries.map(entry => entry.id) {
    if belongs_in(section, saved_opinions(state, consultation, id)) {
      listed.map(each => each.id).has(id)
    }
  }
}

proof fn keeps_rank_order(state: State, consultation: Str, list: [Ranked]) {
  require findings.is_in_rank_order(list)
  require every ranked in list {
    ranked.entry.opinions == saved_opinions(state, consultation, ranked.entry.id)
  }

  claim is_best_first(state, consultation, list.map(ranked => ranked.entry.id))

  prove every at in 1..list.size {
    verdict.is_as_well_supported(list[at - 1].entry.opinions, list[at].entry.opinions)
  } by {
    prove verdict.is_lowest_share(list[at - 1].support, list[at - 1].entry.opinions)
    prove verdict.is_lowest_share(list[at].support, list[at].entry.opinions)
  }

  prove every at in 1..list.size {
    identical(
      list[at - 1].entry.opinions[..],
      saved_opinions(state, consultation, list[at - 1].entry.id),
    )
      and identical(
        list[at].entry.opinions[..],
        saved_opinions(state, consultation, list[at].entry.id),
      )
  }
}
