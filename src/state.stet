// The stored data, and the rules that it follows. All staff may read every row, so none is private.
import server/saved_state { Tx }
import server/store
import ./access { Role }
import ./puzzle_type { PuzzleType }

pub type State { pub types: store.Table<Text, PuzzleType> = store.Table() }
pub State is store.Tables

pub const database = saved_state.Database<State>.new()

pub State is saved_state.Stored {
  keeps_members = true

  // This runs after every change. If a rule is broken, nothing is saved.
  fn rules(before: State, after: State, edit tx: Tx) {
    // A new table won't compile until it's listed here.
    State { types } = after

    by_lead = types.all_changes(before.types, (_, _, _) => tx.role >= Role.lead.rank)
    tx.guard_rule("only a lead designer changes a puzzle type", by_lead)

    tx.guard_rule(
      "there are at most 1,000 puzzle types",
      types.size() <= 1_000,
      message: "There are too many puzzle types.",
    )
  }
}
