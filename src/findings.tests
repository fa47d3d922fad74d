import ./tally { Tally }

// Takes the votes for and against in a camp of 100, and then those in a camp of 10.
fn entry_of(id: Str, large: (Size, Size), small: (Size, Size)) -> Entry {
  opinions: List<Opinion> = [
    Opinion { camp_size: 100, tally: Tally { agree: large.0, disagree: large.1 } },
    Opinion { camp_size: 10, tally: Tally { agree: small.0, disagree: small.1 } },
  ]
  Entry { id, text: id, opinions }
}

const sample: List<Entry> = [
  entry_of("fares", (30, 70), (6, 4)),
  entry_of("express", (100, 0), (1, 9)),
  entry_of("signs", (100, 0), (6, 4)),
  entry_of("shelters", (70, 30), (8, 2)),
  entry_of("benches", (100, 0), (0, 0)),
  entry_of("lights", (60, 40), (10, 0)),
]

test "the least keen camp decides the rank, and a tie goes to the older statement" {
  expect ranking(sample).map(ranked => "{ranked.entry.id} {ranked.support}")
    == ["shelters 7000", "signs 6000", "lights 6000", "fares 3000", "express 1000"]
}

test "the common ground is in the same order, without what a fifth of a camp opposes" {
  entries = sample + [entry_of("maps", (90, 10), (6, 4)), entry_of("ramps", (81, 19), (8, 2))]
  expect common_ground(entries).map(ranked => ranked.entry.id) == ["ramps", "signs", "maps"]
}

test "the sharpest division is first" {
  expect divisions(sample).map(division => "{division.entry.id} {division.gap}")
    == ["express 9000", "fares 3000"]
}

test "a statement that one camp hasn't seen waits, and isn't ranked last" {
  expect awaiting_votes(sample).map(entry => entry.id) == ["benches"]
}

test "of two stands with the same margin, the older is first, though it's the milder division" {
  keen = Opinion { camp_size: 10, tally: Tally { agree: 10 } }
  var entries: List<Entry> = [
    entry_of("mild", (90, 10), (4, 6)),
    entry_of("sharp", (90, 10), (0, 9)),
  ]
  for edit entry in entries { entry.opinions.push(keen) }
  expect divisions(entries).map(division => division.entry.id) == ["sharp", "mild"]
  expect stands(entries, 0, :in_favor).map(stand => "{stand.entry.id} {stand.margin}")
    == ["mild -1000", "sharp -1000"]
}
