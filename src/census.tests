import ./samples { ballots_of }

fn sample() -> Census {
  Census(["express", "stop", "lights"], ballots_of([(12, "+-."), (10, "-+0")]))
}

test "a statement's opinions are its own votes, and one that wasn't counted has none" {
  expect sample().opinions("stop").map(opinion => (opinion.camp_size, opinion.tally))
    == [(12, Tally { disagree: 12 }), (10, Tally { agree: 10 })]
  expect sample().opinions("lights").map(opinion => opinion.tally) == [Tally {}, Tally { pass: 10 }]
  expect sample().opinions("newer").map(opinion => opinion.tally) == [Tally {}, Tally {}]
}

test "only votes on statements that were counted place a rider in a camp" {
  expect sample().camp_for(Map.of_pairs([("newer", :agree), ("stop", :agree)])) == 1
  expect sample().camp_for(Map.of_pairs([("newer", :agree), ("stop", :disagree)])) == 0
  expect sample().camp_for(Map.of_pairs([("newer", :agree)])) is none
}

// README.md gives this as a limit.
test "a whole camp can be closest to another, and so get its feed" {
  ballots = ballots_of([(40, "+++++++++"), (10, "-++++++.."), (11, "-0.....++")])
  ids = List.filled_by(9, at => "S{at + 1}")
  census = Census(ids, ballots)
  expect census.camps.map(camp => camp.size) == [51, 10]
  expect census.camp_for(Map.of(ballots[40], mark => (ids[mark.statement], mark.vote))) == 0
}
