import ./samples { ballots_of }

fn sample() -> Census {
  Census(["express", "stop", "lights"], ballots_of([(12, "+-."), (10, "-+0")]))
}

test "a statement's opinions are its own votes, and one that wasn't counted has none" {
  expect sample().opinions("stop").map(opinion => (opinion.camp_size, opinion.tally))
    == [(12, Tally { disagree: 12 }), (10, Tally { agree: 10 })]
  expect sample().opinions("lights").map(opinion => opinion.tally) == [Tally {}, Tally { pass: 10 }]
  expect sample().opinions("newer").map(opinion => opinion.tally) == [Tally {}, Tally {}]
}

test "only votes on statements that were counted place a rider in a camp" {
  expect sample().camp_for(Map.of_pairs([("newer", :agree), ("stop", :agree)])) == 1
  expect sample().camp_for(Map.of_pairs([("newer", :agree), ("stop", :disagree)])) == 0
  expect sample().camp_for(Map.of_pairs([("newer", :agree)])) is none
}
