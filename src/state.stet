// The stored data, and the rules that every change to it has to pass.
import server/saved_state { Tx }
import server/store
import ./fleet { Station }

// The shop chief's role. Station crews have role 0.
pub const chief_role = 1

pub data State { stations: store.Table<Text, Station> = store.Table() }
pub State is store.Tables

pub const database = saved_state.Database<State>.new()

pub State is saved_state.Stored {
  keeps_members = true

  fn rules(before: State, after: State, edit tx: Tx) {
    State { stations } = after  // A new table won't compile until it's listed here.

    is_chief = tx.role >= chief_role
    same_registers = stations.all_changes(before.stations, (_, _, _) => false)
    tx.guard_rule("only the chief edits the registers", is_chief or same_registers)

    tx.guard_rule(
      "the registers stay within their quotas",
      stations.size() <= 500,
      message: "That register is full.",
    )
  }
}
