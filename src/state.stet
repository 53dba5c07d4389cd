// The stored data, and the rules that every change to it has to pass.
import server/private_rows { Private }
import server/saved_state { Tx }
import server/store
import ./design { Design }

const max_designs = 200

pub type State {
  pub designs: store.Table<(Text, Text), Private<Design>> = store.Table(),  // by teacher and id
}

pub State is store.Tables

pub const database = saved_state.Database<State>.new()

// Deletes a removed member's designs. The library calls it as that member.
pub fn State.remove_member(edit self, edit tx: Tx, _member_id: Str) {
  State { designs: _ } = self  // A new table won't compile until it's listed here.
  _ = @designs.remove_range(:under(tx.user_id))
}

pub State is saved_state.Stored {
  keeps_members = true

  fn rules(before: State, after: State, edit tx: Tx) {
    State { designs } = after  // A new table won't compile until it's listed here.

    only_own = designs.all_changes(before.designs, ((teacher, _), _, _) => teacher == tx.user_id)
      and designs.all_new_values(before.designs, row => row.owner, id => id == tx.user_id)
    tx.guard_rule("a teacher can change only their own designs", only_own)

    tx.guard_rule(
      "a teacher's designs are within the quota",
      designs.count_under(tx.user_id) <= max_designs,
      message: "You have too many designs.",
    )
  }
}
