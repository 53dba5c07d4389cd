// How a game, its board and its turns are shown to its teacher and players.
import format
import json { Json }
import server/members { Members }
import ./design { Name }
import ./game { Ending, Game }
import ./geometry/plane { Point }
import ./outline { Fit, OpenEdge }
import ./placement { Placement, Rotation }
import ./preview { Preview }

pub type Status = waiting | playing | over

pub data GameSummary { id: Text, design: Name, status: Status, your_seat: Size?, turn: Size? }
pub GameSummary is Json { writes_null = true }

pub fn summary(id: Str, game: Game, member: Str) -> GameSummary {
  GameSummary {
    id,
    design: game.design.name,
    status: match game.stage {
      :waiting => :waiting
      :turn_of(_) => :playing
      :over(_) => :over
    },
    your_seat: game.seat_of(member),
    turn: if game.stage is :turn_of(seat) { seat } else { none },
  }
}

pub data GameView {
  summary: format.Flat<GameSummary>,
  invitation: Text?,
  seats: Int,
  players: List<PlayerView>,
  tiles: List<TileView>,
  ending: Ending?,
  winners: List<Size>,
}

pub GameView is Json { writes_null = true }

// The name is null once the player has deleted their account.
pub data PlayerView { name: Text?, score: Int, has_left: Bool, tray: List<HeldView> }
pub PlayerView is Json { writes_null = true }

pub data HeldView { piece: Name, color: Name, ready_at: Moment }

pub data TileView {
  placement: format.Flat<Placement>,
  laid_by: Size?,
  lifted_by: Size?,
  ring_closed_by: Size?,
}

pub TileView is Json { writes_null = true }

pub fn game(id: Str, shown: Game, member: Str, people: Members, invitation: Text?) -> GameView {
  var players = List<PlayerView>(), tiles = List<TileView>()
  for seat, player in shown.players {
    players.push(PlayerView {
      name: people.get(player.member)?.name,
      score: shown.rings.score(seat),
      has_left: player.has_left,
      tray: player.tray.map(held => HeldView {
        piece: held.cut.piece,
        color: held.cut.color,
        ready_at: held.ready_at,
      }),
    })
  }

  for number, laid in shown.laid {
    tiles.push(TileView {
      placement: format.Flat(laid.placement),
      laid_by: laid.seat,
      lifted_by: laid.lifted_by,
      ring_closed_by: shown.rings.closers.get(number),
    })
  }

  GameView {
    summary: format.Flat(summary(id, shown, member)),
    invitation,
    seats: shown.seat_count,
    players,
    tiles,
    ending: if shown.stage is :over(ending) { ending } else { none },
    winners: shown.winners(),
  }
}

pub data Moved { tile: Size, closed_rings: List<Size>, score: Int, game: GameSummary }
pub Moved is Json

// The reply to the member's move or exchange, which laid the game's last tile.
pub fn moved(id: Str, after: Game, member: Str, closed_rings: [Size]) -> Moved {
  seat = after.seat_of(member) else panic("whoever moved has a seat")
  Moved {
    tile: after.laid.size - 1,
    closed_rings,
    score: after.rings.score(seat),
    game: summary(id, after, member),
  }
}

// Fits are what a page costs, so it ends early with the edge that brings it to this many.
const fits_per_page = 500

// Pages belong together only while `version` stays the same.
pub data OutlinePage {
  version: Size,
  tile_count: Size,
  edge_count: Size,
  edges: List<EdgeView>,
  next: Size?,
}

pub OutlinePage is Json { writes_null = true }

pub data EdgePlace { from: Point, to: Point, heading: Rotation, tile: Size? }
pub EdgePlace is Json { writes_null = true }

pub data EdgeView { place: format.Flat<EdgePlace>, dead: Bool, fits: List<Fit> }

pub fn outline_page(shown: Game, from: Size, limit: Size) -> OutlinePage {
  claim if shown.board() returns board and outline.open_edges(board) returns all_edges {
    every i, view in result.edges {
      all_edges.get(from + i) is some(edge)
        and view.place.value == place_of(edge)
        and view.dead == outline.is_dead(board, all_edges, edge.segment)
    }
  }

  board = shown.board()
  all_edges = outline.open_edges(board)
  asked = all_edges[min(from, all_edges.size)..].first_items(limit)
  fits = outline.fits_by_edge(board, asked.map(edge => edge.segment), fits_per_page)
  edges = List.filled_by(fits.size, i => edge_view(asked[i], fits[i]))
  next = from + edges.size

  OutlinePage {
    version: shown.version(),
    tile_count: board.tiles.size,
    edge_count: all_edges.size,
    edges,
    next: if next < all_edges.size { next } else { none },
  }
}

fn edge_view(edge: OpenEdge, take fits: List<Fit>) -> EdgeView {
  EdgeView { place: format.Flat(place_of(edge)), dead: fits.is_empty(), fits }
}

fn place_of(edge: OpenEdge) -> EdgePlace {
  EdgePlace {
    from: edge.segment.from,
    to: edge.segment.to,
    heading: edge.segment.heading * 45,
    tile: edge.tile,
  }
}

pub data PreviewView { closed_rings: List<Size>, dead_edges: List<EdgePlace>, picture: Text }
pub PreviewView is Json

pub fn preview(shown: Preview) -> PreviewView {
  PreviewView {
    closed_rings: shown.closed_rings,
    dead_edges: shown.dead_edges.map(place_of),
    picture: shown.picture,
  }
}
