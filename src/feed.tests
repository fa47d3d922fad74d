import ./tally { Tally }
import ./verdict { Opinion }

// In two camps of ten, the first camp's votes agree and the second's disagree.
fn entry_of(id: Str, first_votes: Size, second_votes: Size) -> Entry {
  opinions: List<Opinion> = [
    Opinion { camp_size: 10, tally: Tally { agree: first_votes } },
    Opinion { camp_size: 10, tally: Tally { disagree: second_votes } },
  ]
  Entry { id, text: id, opinions }
}

const sample: List<Entry> = [
  entry_of("a", 9, 0),
  entry_of("b", 0, 9),
  entry_of("c", 5, 5),
  entry_of("d", 4, 0),
]

test "each camp gets what it hasn't judged first, starting with what's nearest to a quorum" {
  expect for_camp(sample, 0).map(entry => entry.id) == ["d", "b", "c", "a"]
  expect for_camp(sample, 1).map(entry => entry.id) == ["a", "d", "c", "b"]
}

test "a newcomer gets the divisions first, and then the oldest" {
  expect for_newcomer(sample).map(entry => entry.id) == ["c", "a", "b", "d"]
}
