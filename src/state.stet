// The stored data, and the rules that every change to it has to pass.
import server/private_rows { Private }
import server/saved_state { Tx }
import server/store
import ./design { Design }
import ./game { Game }

// The most designs that a teacher may keep, the most games, and the most that anyone may be
// playing.
const quota = 200

pub data SavedGame { teacher: Text, invitation: Text, game: Game }

pub fn SavedGame.includes(self, member: Str) -> Bool {
  @teacher == member or @game.seat_of(member) is not none
}

pub data GameIndexes {
  teacher: store.Index<Text>,
  person: store.Index<Text>,  // The teacher and every player.
  still_playing: store.Index<Text>,
}

pub GameIndexes is store.Indexes<Text, Private<SavedGame>> {
  fn add_keys(edit self, _id: Text, stored: Private<SavedGame>) {
    claim every key: Text {
      @teacher.has(key)
        == ((old @teacher).has(key) or key == stored.read_for_index(@person).teacher)
    }

    saved = stored.read_for_index(@person)
    @teacher.add(saved.teacher)
    @person.add(saved.teacher)
    for player in saved.game.players {
      if player.member != saved.teacher { @person.add(player.member) }
      if not player.has_left and not saved.game.is_over() { @still_playing.add(player.member) }
    }
  }
}

pub type State {
  pub designs: store.Table<(Text, Text), Private<Design>> = store.Table(),  // by teacher and id
  pub games: store.Table<Text, Private<SavedGame>, store.InMemory, GameIndexes> = store.Table(),
}

pub State is store.Tables

pub const database = saved_state.Database<State>.new()

// Replaces a game that's already stored, and keeps its teacher and invitation.
pub fn State.update_game(edit self, id: Str, take game: Game) {
  claim @games.differs_only_at(old @games, id) and identical(@designs, old @designs)
  claim (old @games).row(id) is some(before)
    and @games.row(id) is some(after)
    and opened(after).teacher == opened(before).teacher
    and opened(after).invitation == opened(before).invitation
    and identical(opened(after).game, old game)

  saved = opened(@games.get(id) else panic("the game was read in the same change"))
  @save_game(id, SavedGame { teacher: saved.teacher, invitation: saved.invitation, game })
}

fn State.save_game(edit self, id: Str, saved: SavedGame) {
  @games.put(id, Private(saved.teacher, saved))
}

// Deletes a removed member's designs and the games that they teach, and has them leave those that
// they're playing. The library calls it as that member.
pub fn State.remove_member(edit self, edit tx: Tx, _member_id: Str) {
  State { designs: _, games: _ } = self  // A new table won't compile until it's listed here.
  _ = @designs.remove_range(:under(tx.user_id))
  spec before = self
  for id in @games.all_with_key(it => it.teacher, tx.user_id).keys() {
    invariant @is_fair_since(before, tx.user_id)

    @games.remove(id)
  }

  for (id, stored) in @games.all_with_key(it => it.still_playing, tx.user_id).to_list() {
    invariant @is_fair_since(before, tx.user_id)

    var saved = copy opened(stored)
    saved.game.leave(tx.user_id) catch refusal {
      panic("a player can leave a running game: {refusal}")
    }

    @save_game(id, saved)
  }
}

spec fn State.is_fair_since(self, before: State, member: Str) -> Bool {
  every id: Text {
    (earlier, later) = (before.games.row(id), @games.row(id))
    identical(earlier, later)
      or is_fair_change(
        earlier.map(stored => opened(stored)),
        later.map(stored => opened(stored)),
        member,
      )
  }
}

// This opens anyone's game, so a claim in main.stet lists who may call it.
pub fn opened(stored: Private<SavedGame>) -> read SavedGame {
  from stored

  stored.read(private_rows.read_as(stored.owner)) else panic("the reader is the row's owner")
}

pub State is saved_state.Stored {
  keeps_members = true

  fn rules(before: State, after: State, edit tx: Tx) {
    State { designs, games } = after  // A new table won't compile until it's listed here.

    only_own = designs.all_changes(before.designs, ((teacher, _), _, _) => teacher == tx.user_id)
      and designs.all_new_values(before.designs, row => row.owner, id => id == tx.user_id)
    kept_only_own = tx.keeps_rule("a teacher can change only their own designs", only_own)
    proved require kept_only_own

    fair_changes = games.all_changes(before.games, (_, earlier, later) => {
      is_fair_change(
        earlier.map(stored => opened(stored)),
        later.map(stored => opened(stored)),
        tx.user_id,
      )
    })

    kept_fair_changes =
      tx.keeps_rule("only a game's own people change it, and its history stands", fair_changes)
    proved require kept_fair_changes

    tx.guard_rule(
      "a member is within their quotas",
      designs.count_under(tx.user_id) <= quota
        and games.count_by(it => it.teacher, tx.user_id) <= quota
        and games.count_by(it => it.still_playing, tx.user_id) <= quota,
      message: "You have too many designs or games. Delete or leave one first.",
    )
  }
}

// None stands for a game that didn't exist, or no longer does.
fn is_fair_change(earlier: SavedGame?, later: SavedGame?, member: Str) -> Bool {
  before = earlier else return later?.teacher == member
  after = later else return before.teacher == member
  (before.includes(member) or after.includes(member))
    and after.teacher == before.teacher
    and after.game.continues(before.game)
}
