// The stored data, and the rules that every change to it has to pass.
import unicode
import server/saved_state { Tx }
import server/store
import ./access

pub type Title = Text
  where it.char_count() <= 200 and not unicode.trim(it).is_empty(), "must have 1 to 200 characters"

pub data Consultation { title: Title }

pub type State { pub consultations: store.Table<Text, Consultation> = store.Table() }
pub State is store.Tables

pub const database = saved_state.Database<State>.new()

pub State is saved_state.Stored {
  keeps_members = true

  fn rules(before: State, after: State, edit tx: Tx) {
    State { consultations } = after  // A new table won't compile until it's listed here.
    by_planner = access.is_planner(tx.role)

    run_by_planners = consultations.all_changes(before.consultations, (_, _, _) => by_planner)
    tx.guard_rule("only a planner changes a consultation", run_by_planners)
  }
}
