// How a game is shown to its teacher and players.
import format
import json { Json }
import server/members { Members }
import ./design { Name }
import ./game { Ending, Game }
import ./placement { Placement }

pub type Status = waiting | playing | over

pub data GameSummary { id: Text, design: Name, status: Status, your_seat: Size?, turn: Size? }
pub GameSummary is Json { writes_null = true }

pub fn summary(id: Str, game: Game, member: Str) -> GameSummary {
  GameSummary {
    id,
    design: game.design.name,
    status: match game.stage {
      :waiting => :waiting
      :turn_of(_) => :playing
      :over(_) => :over
    },
    your_seat: game.seat_of(member),
    turn: if game.stage is :turn_of(seat) { seat } else { none },
  }
}

pub data GameView {
  summary: format.Flat<GameSummary>,
  invitation: Text?,
  seats: Int,
  players: List<PlayerView>,
  tiles: List<TileView>,
  ending: Ending?,
  winners: List<Size>,
}

pub GameView is Json { writes_null = true }

// The name is null once the player has deleted their account.
pub data PlayerView { name: Text?, score: Int, has_left: Bool, tray: List<HeldView> }
pub PlayerView is Json { writes_null = true }

pub data HeldView { piece: Name, color: Name, ready_at: Moment }

pub data TileView {
  placement: format.Flat<Placement>,
  laid_by: Size?,
  lifted_by: Size?,
  ring_closed_by: Size?,
}

pub TileView is Json { writes_null = true }

pub fn game(id: Str, shown: Game, member: Str, people: Members, invitation: Text?) -> GameView {
  var players = List<PlayerView>(), tiles = List<TileView>()
  for seat, player in shown.players {
    players.push(PlayerView {
      name: people.get(player.member)?.name,
      score: shown.rings.score(seat),
      has_left: player.has_left,
      tray: player.tray.map(held => HeldView {
        piece: held.cut.piece,
        color: held.cut.color,
        ready_at: held.ready_at,
      }),
    })
  }

  for number, laid in shown.laid {
    tiles.push(TileView {
      placement: format.Flat(laid.placement),
      laid_by: laid.seat,
      lifted_by: laid.lifted_by,
      ring_closed_by: shown.rings.closers.get(number),
    })
  }

  GameView {
    summary: format.Flat(summary(id, shown, member)),
    invitation,
    seats: shown.seat_count,
    players,
    tiles,
    ending: if shown.stage is :over(ending) { ending } else { none },
    winners: shown.winners(),
  }
}
