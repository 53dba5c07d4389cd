// One game: who plays, whose turn it is, and what has been laid. The board isn't saved, since it
// follows from the design and the placements that haven't been lifted.
part game/history, game/lemmas, game/rules, game/seats, game/stages, game/turns

import server/store
import ./board { Board, Misfit, Tile, placements_decide, regions_agree, tiles_agree }
import ./design { Cut, Design, Name }
import ./outline
import ./placement { Placement }
import ./rings { Rings }
import ./tray { Held }

// A game's row is written whole at each move, so its size needs a bound.
pub const max_tiles = 1000

pub type SeatCount = Int where 1 <= it <= 8

pub data Player {
  member: Text,
  tray: List<Held>,
  passes: Size = 0,  // Since anyone last laid, lifted or exchanged a piece.
  has_left: Bool = false,
}

// The teacher's first tile has no seat. An exchange is recorded as one piece lifted and another
// laid.
pub data Laid { placement: Placement, seat: Size?, lifted_by: Size? = none }

pub type Ending = frame_full | all_passed | all_left | tile_limit | ended_by_teacher
pub type Stage = waiting | turn_of(Size) | over(Ending)

pub type Game {
  pub readonly design: Design,
  pub readonly seat_count: SeatCount,
  pub readonly players: List<Player> = [],  // By seat.
  pub readonly laid: List<Laid> = [],       // By number, with those that were lifted.
  pub readonly rings: Rings = Rings(),
  pub readonly stage: Stage = :waiting,
}
  // Each ring belongs to a tile and a player. Seats only shift before the start, when there's none.
  claim every star, closer in @rings.closers {
    star < @laid.size and closer < @players.size and @stage is not :waiting
  }

  claim every method { @keeps_history_of(old self) }

  // Only `lay` and `exchange` add a piece or change the rings, and only `lift` and `exchange` take
  // a piece off, so their claims tell the whole story.
  claim every method except [lay, exchange] {
    @laid.size == (old @laid).size and identical(@rings, old @rings)
  }
  claim every method except [lay, lift, exchange] { @laid == old @laid }

  // Once play begins, a seat and so its rings stay with one member, and only a turn changes a tray.
  claim every method {
    if (old @stage) is not :waiting {
      @stage is not :waiting
        and @players.size == (old @players).size
        and every seat, player in old @players { @players[seat].member == player.member }
    }
  }
  claim every method except [lay, pass, exchange] {
    if (old @stage) is not :waiting { @keeps_trays_of(old self) }
  }

  // A result is final.
  claim every method {
    if (old self).is_over() { identical(self, old self) }
  }

pub Game is store.Row

pub type Refusal =
  | not_waiting
  | already_seated
  | not_playing
  | not_your_turn
  | not_started
  | game_over
  | order_not_offered
  | no_such_tile
  | tile_set
  | no_dead_edge
  | not_your_tile
  | same_color

pub fn Game.new(take design: Design, seat_count: SeatCount) -> Game {
  laid: List<Laid> = if design.first_tile is some(placement) {
    [Laid { placement, seat: none }]
  } else {
    []
  }

  Game { design, seat_count, laid }
}
