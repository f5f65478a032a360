// The stored data, and the rules that every change to it has to pass.
import server/saved_state { Tx }
import server/store

pub const staff_role = 1
pub const admin_role = 2

pub type Name = Text where not it.is_blank() and it.size <= 500, "must have 1 to 500 bytes"

pub data Bill { name: Name }

pub type State { pub bills: store.Table<Text, Bill> = store.Table() }
pub State is store.Tables

pub const database = saved_state.Database<State>.new()

pub State is saved_state.Stored {
  keeps_members = true

  fn rules(before: State, after: State, edit tx: Tx) {
    State { bills } = after  // A new table won't compile until it's listed here.

    by_staff = bills.all_changes(before.bills, (_, _, _) => tx.role >= staff_role)
    tx.guard_rule("only staff post", by_staff)
  }
}
