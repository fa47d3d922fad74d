// An earlier release left a duplicate behind when its original was screened out. This mends those
// *old duplicates*, and has the two exceptions that the rules make for them.
part of state

// Gives each of them the live statement at the end of its chain.
pub fn State.mend_old_duplicates(edit self) {
  for (consultation, id) in @statements.all().keys() {
    var original = @statements.get((consultation, id))?.duplicate_of else continue
    if @is_live(consultation, original) { continue }

    // No release has allowed a circle, so this ends.
    while not @is_live(consultation, original) {
      original = @statements.get((consultation, original))?.duplicate_of
        else panic("no statement is ever deleted")
    }

    _ = @statements.update((consultation, id), row => row.duplicate_of = original)
    @duplicates_mended += 1
  }
}

// Whether the change to this statement is the server's mending, which needs no planner. It may come
// after publishing too, since no result shows a duplicate's original.
inline fn Change.mends(self, key: (Text, Text)) -> Bool {
  @user_id == ""
    and @after.duplicates_mended > @before.duplicates_mended
    and @before.is_old_duplicate(key)
    and @after.original_of(key) is not none
}

// Whether the change leaves an old duplicate's original as it was. A full disk can put off the
// mending, and a takedown can't wait for that.
inline fn Change.leaves_unmended(self, key: (Text, Text)) -> Bool {
  @before.is_old_duplicate(key) and @after.original_of(key) == @before.original_of(key)
}

inline fn State.is_old_duplicate(self, key: (Text, Text)) -> Bool {
  @original_of(key) is some(original) and not @is_live(key.0, original)
}

inline fn State.original_of(self, key: (Text, Text)) -> Text? { @statements.get(key)?.duplicate_of }
