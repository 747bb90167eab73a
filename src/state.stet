// The stored data, and the rules that every change to it has to pass.
import server/saved_state { Tx }
import server/store
import ./hotel { RoomType }

// A member's role. A higher role includes the lower ones.
pub const guest_role = 0
pub const desk_role = 1
pub const manager_role = 2

pub type State { pub room_types: store.Table<Text, RoomType> = store.Table() }
pub State is store.Tables

pub const database = saved_state.Database<State>.new()

pub State is saved_state.Stored {
  keeps_members = true

  fn rules(before: State, after: State, edit tx: Tx) {
    // A new table won't compile until it's listed here.
    State { room_types } = after

    is_desk = tx.role >= desk_role
    desk_sets_stock = room_types.all_changes(before.room_types, (_, _, _) => is_desk)
    tx.guard_rule("only the desk changes room stock", desk_sets_stock)
  }
}
