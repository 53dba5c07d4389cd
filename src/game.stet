// One game: who plays, whose turn it is, and what has been laid. The board isn't saved, since it
// follows from the design and the placements that haven't been lifted.
import server/store
import ./board { Board, Misfit, Tile, placements_decide, regions_agree, tiles_agree }
import ./design { Cut, Design, Name }
import ./outline
import ./placement { Placement }
import ./rings { Rings }
import ./tray { Held }

// A game's row is written whole at each move, so its size needs a bound.
pub const max_tiles = 1000

// With two passes, a player can swap a piece on the first and still lay it on their next turn.
const passes_to_end = 2

pub type SeatCount = Int where 1 <= it <= 8

pub data Player {
  member: Text,
  tray: List<Held>,
  passes: Size = 0,  // Since anyone last laid, lifted or exchanged a piece.
  has_left: Bool = false,
}

// The teacher's first tile has no seat. An exchange is recorded as one piece lifted and another
// laid.
pub data Laid { placement: Placement, seat: Size?, lifted_by: Size? = none }

// Whether it's the same piece, which may have been lifted since.
fn Laid.continues(self, earlier: Laid) -> Bool {
  @placement == earlier.placement
    and @seat == earlier.seat
    and (earlier.lifted_by is none or @lifted_by == earlier.lifted_by)
}

// Whether it's the same piece in the same place as one that's been lifted, in whatever color.
fn Laid.replaces(self, other: Laid) -> Bool {
  other.lifted_by is not none
    and Placement { ..@placement, color: other.placement.color } == other.placement
}

pub type Ending = frame_full | all_passed | all_left | tile_limit | ended_by_teacher
pub type Stage = waiting | turn_of(Size) | over(Ending)

pub type Game {
  pub readonly design: Design,
  pub readonly seat_count: SeatCount,
  pub readonly players: List<Player> = [],  // By seat.
  pub readonly laid: List<Laid> = [],       // By number, with those that were lifted.
  pub readonly rings: Rings = Rings(),
  pub readonly stage: Stage = :waiting,
}
  // Each ring belongs to a tile and a player. Seats only shift before the start, when there's none.
  claim every star, closer in @rings.closers {
    star < @laid.size and closer < @players.size and @stage is not :waiting
  }

  claim every method { @keeps_history_of(old self) }

  // Only `lay` and `exchange` add a piece or change the rings, and only `lift` and `exchange` take
  // a piece off, so their claims cover all.
  claim every method except [lay, exchange] {
    @laid.size == (old @laid).size and identical(@rings, old @rings)
  }
  claim every method except [lay, lift, exchange] { @laid == old @laid }

  // Once play begins, a seat and so its rings stay with one member, and only a turn changes a tray.
  claim every method { @keeps_seats_of(old self) }
  claim every method except [lay, pass, exchange] {
    if (old @stage) is not :waiting {
      every seat, player in old @players { @players[seat].tray == player.tray }
    }
  }

  // A result is final.
  claim every method {
    if (old self).is_over() { identical(self, old self) }
  }

pub Game is store.Row

pub type Refusal =
  | not_waiting
  | already_seated
  | not_playing
  | not_your_turn
  | not_started
  | game_over
  | order_not_offered
  | no_such_tile
  | tile_set
  | no_dead_edge
  | not_your_tile
  | same_color

pub fn Game.new(take design: Design, seat_count: SeatCount) -> Game {
  laid: List<Laid> = if design.first_tile is some(placement) {
    [Laid { placement, seat: none }]
  } else {
    []
  }

  Game { design, seat_count, laid }
}

pub fn Game.board(self) -> Board {
  claim @is_played_on(result)
  claim has_what_remains(result, @laid)

  var board = Board(@design)
  for done, laid in @laid {
    invariant board.next_number == done and board.listing() == remaining(@laid[..done])

    if laid.lifted_by is none { board.restore(laid.placement) } else { board.skip_number() }
  }

  board
}

// Whether the board has just the pieces that haven't been lifted, each under its own number.
pub spec fn Game.is_played_on(self, board: Board) -> Bool {
  board.design == @design
    and board.next_number == @laid.size
    and board.listing() == remaining(@laid)
}

spec fn remaining(laid: [Laid]) -> [(Int, Placement)] {
  last = laid.last() else return []
  earlier = remaining(laid[..laid.size - 1])
  if last.lifted_by is none { earlier + [(laid.size - 1, last.placement)] } else { earlier }
}

// A lifted piece isn't on the board, and every other one is.
spec fn has_what_remains(board: Board, record: [Laid]) -> Bool {
  every tile in board.tiles {
    record.get(tile.number) is some(laid)
      and laid.lifted_by is none
      and laid.placement == tile.placement
  }
    and every number, laid in record {
      laid.lifted_by is not none or any tile in board.tiles { tile.number == number }
    }
}

// It goes up whenever the board changes: by one for a move or a lift, and by two for an exchange.
pub fn Game.version(self) -> Size { @laid.size + @laid.count(laid => laid.lifted_by is not none) }

// Whether it has the earlier game's design, and its record of pieces, lifts and rings. If the
// next piece was exchanged for a star, it has that star's ring.
pub spec fn Game.keeps_history_of(self, earlier: Game) -> Bool {
  opaque
  @design == earlier.design
    and earlier.laid.size <= @laid.size
    and every number, laid in earlier.laid {
      @laid[number] == laid or Laid { ..@laid[number], lifted_by: none } == laid
    }
    and every star, seat in earlier.rings.closers {
      @rings.closers.get(star) == seat
        or (@rings.closers.get(earlier.laid.size) == seat
          and @laid[star].lifted_by is not none
          and @laid[star].placement.is_in_place_of(@laid[earlier.laid.size].placement))
    }
}

spec fn Game.keeps_seats_of(self, earlier: Game) -> Bool {
  earlier.stage is :waiting
    or (@stage is not :waiting
      and @players.size == earlier.players.size
      and every seat, player in earlier.players { @players[seat].member == player.member })
}

pub fn Game.continues(self, earlier: Game) -> Bool {
  claim result == @keeps_history_of(earlier)

  @design == earlier.design
    and earlier.laid.size <= @laid.size
    and every number, laid in earlier.laid { @laid[number].continues(laid) }
    and earlier.rings.closers.all((star, seat) => {
      next = earlier.laid.size
      @rings.closers.get(star) == seat
        or (@rings.closers.get(next) == seat and @laid[next].replaces(@laid[star]))
    })
}

pub fn Game.seat_of(self, member: Str) -> Size? { @players.find_where(it => it.member == member) }

pub fn Game.is_over(self) -> Bool { @stage is :over(_) }

// Play begins when the last seat is taken.
pub fn Game.join(edit self, member: Str) {
  // The newcomer holds the design's tray, and can use all of it whatever the date.
  claim if succeeds {
    @players.size == (old @players).size + 1 and every position, cut in @design.tray {
      @players[(old @players).size].tray.get(position) is some(held)
        and held.cut == cut
        and held.ready_at <= Moment.epoch()
    }
  }

  if @seat_of(member) is not none { fail Refusal.already_seated }
  if @stage is not :waiting { fail Refusal.not_waiting }

  starting_tray = @design.tray.map(cut => Held { cut, ready_at: Moment.epoch() })
  @players.push(Player { member, tray: starting_tray })
  if @players.size == @seat_count { @stage = :turn_of(0) }
}

// Lays a piece, and orders `order` in its place. Returns the stars whose rings it closed.
pub fn Game.lay(
  edit self,
  member: Str,
  placement: Placement,
  order: Cut,
  now: Moment,
) -> List<Size> {
  claim if fails { identical(self, old self) }
  claim if succeeds {
    (old @stage) is :turn_of(seat)
      and (old @players)[seat].member == member
      and (old @players)[seat].tray.any(
        held => held.cut == placement.cut() and held.ready_at <= now
      )
      and @players[seat].tray.has(Held { cut: order, ready_at: now + 24h })
      and @has_restocked(old self, seat, Swap { give: placement.cut(), order }, now)
      and @laid == old @laid + [Laid { placement, seat }]
      and every star, closer in @rings.closers { (old @rings).closers.has(star) or closer == seat }
      and every player: Size {
        @rings.score(player)
          == (old @rings).score(player) + if player == seat { result.size } else { 0 }
      }
  }

  // The board accepted the piece, and a move that keeps every rule is never refused.
  claim succeeds
    == ((old self).may_use(member, placement.cut(), now)
      and @design.offers(order)
      and (old self).board().accepts(placement))

  // It awards and returns just the rings that are closed on the new board, and hadn't scored.
  claim if succeeds and @board() returns after {
    every star: Size {
      result.has(star) == (rings.has_ring(after, star) and not (old @rings).closers.has(star))
    }
  }

  claim if succeeds {
    every star: Size {
      @rings.closers.has(star) == (result.has(star) or (old @rings).closers.has(star))
    }
  }

  claim every star, closer in (old @rings).closers { @rings.closers.get(star) == closer }

  // Play never goes on in a full frame, or past the last piece.
  claim if succeeds and @board() returns after {
    (@stage == :over(:frame_full)) == outline.is_full(after)
  }

  claim if succeeds and @laid.size >= max_tiles { @is_over() }

  seat = @seat_to_move(member)
  restocked = @restocked_tray(seat, placement.cut(), order, now)
  var board = @board()
  board.lay(placement)

  @players[seat].tray = restocked
  for edit player in @players { player.passes = 0 }
  @laid.push(Laid { placement, seat })
  closed = @rings.award(board, seat)

  // Without this, proving the type's claim takes a long search.
  prove every star, closer in @rings.closers { star < @laid.size and closer < @players.size }
  @stage = if outline.is_full(board) { :over(:frame_full) } else { @stage_after(seat) }
  prove every rebuilt: Board {
    if @is_played_on(rebuilt) { identical(rebuilt, board) }
  } by {
    placements_decide(rebuilt, board)
  }

  closed
}

// It's this member's turn, and they hold such a piece that's ready.
spec fn Game.may_use(self, member: Str, cut: Cut, now: Moment) -> Bool {
  @stage is :turn_of(seat)
    and @seat_of(member) == seat
    and @players[seat].tray.any(held => held.cut == cut and held.ready_at <= now)
}

// Whether no tray has changed, apart from this swap in the one at `seat`.
spec fn Game.has_restocked(self, earlier: Game, seat: Size, swap: Swap?, now: Moment) -> Bool {
  opaque
  @players.size == earlier.players.size and every each_seat, player in earlier.players {
    if each_seat == seat and swap is some(it) {
      tray.is_restocked(player.tray, @players[seat].tray, it.give, it.order, now)
    } else {
      @players[each_seat].tray == player.tray
    }
  }
}

// Every ring is a point for just one player.
pub proof fn scores_add_up(game: Game) {
  claim range_list(0, game.players.size).sum(seat => game.rings.score(seat))
    == game.rings.closers.size

  counts_add_up(game.rings.closers.values(), game.players.size)
}

proof fn counts_add_up(closers: [Size], seats: Size) {
  claim range_list(0, seats).sum(seat => closers.count(it => it == seat))
    == closers.count(it => it < seats)
}

// Hands back a piece that's ready, for one that has to be cut.
pub data Swap { give: Cut, order: Cut }

pub fn Game.pass(edit self, member: Str, swap: Swap?, now: Moment) {
  claim if succeeds {
    (old @stage) is :turn_of(seat)
      and (old @players)[seat].member == member
      and @has_restocked(old self, seat, swap, now)
  }

  claim if fails { identical(self, old self) }
  claim @laid == old @laid and identical(@rings, old @rings)

  seat = @seat_to_move(member)
  if swap is some(it) {
    @players[seat].tray = @restocked_tray(seat, it.give, it.order, now)
  }

  @players[seat].passes += 1
  @stage = @stage_after(seat)
}

// Takes a tile that's in the way off the board, whoever laid it, and throws it away.
pub fn Game.lift(edit self, member: Str, number: Int) {
  claim if fails { identical(self, old self) }
  claim if succeeds {
    (old @stage) is :turn_of(seat)
      and (old @players)[seat].member == member
      and (old @laid).get(number) is some(laid)
      and laid.seat is not none
      and laid.lifted_by is none
      and @laid == (old @laid).with_item_at(number, Laid { ..laid, lifted_by: seat })
      and every player in @players { player.passes == 0 }
  }

  // A lift that keeps every rule is never refused.
  claim if (old self).board() returns before {
    succeeds
      == ((old @stage) is :turn_of(seat)
        and (old self).seat_of(member) == seat
        and any tile in before.tiles {
          tile.number == number
            and (old @laid)[number].seat is not none
            and not (old @rings).take_in(before, tile)
            and outline.has_dead_edge(before, tile)
        })
  }

  // It never breaks a ring that has scored.
  claim if succeeds and (old self).board() returns before and @board() returns after {
    @rings.stay_closed(before, after)
  }

  seat = @seat_to_move(member)
  board = @board()
  tile = board.tiles.first_where(it => it.number == number) else fail Refusal.no_such_tile
  if @laid[number].seat is none or @rings.include(board, tile) { fail Refusal.tile_set }
  if not outline.has_dead_edge(board, tile) { fail Refusal.no_dead_edge }

  for edit player in @players { player.passes = 0 }
  @laid[number].lifted_by = seat
  @stage = @stage_after(seat)
  prove every after: Board {
    if after.design == @design and has_what_remains(after, @laid) {
      @rings.stay_closed(board, after)
    }
  } by {
    only_one_is_gone(old @laid, board, tile, seat, after)
    rings.scored_rings_survive(@rings, board, tile, after)
  }
}

proof fn only_one_is_gone(record: [Laid], before: Board, lifted: Tile, seat: Size, after: Board) {
  require after.design == before.design, before.tiles.has(lifted), has_what_remains(before, record)
  require has_what_remains(after, record.with_item_at(lifted.number, Laid {
    ..record[lifted.number],
    lifted_by: seat,
  }))

  claim every tile in after.tiles { before.tiles.has(tile) }
  claim every tile in before.tiles { tile == lifted or after.tiles.has(tile) }

  tiles_agree(before, after)
}

// Throws away one of the player's own tiles, and puts the same piece in another color in its place.
// Without an `order`, the replacement is the same as the new piece.
pub fn Game.exchange(edit self, member: Str, number: Int, color: Name, order: Cut?, now: Moment) {
  claim if fails { identical(self, old self) }
  claim if succeeds {
    (old @stage) is :turn_of(seat) and (old @laid).get(number) is some(laid) and {
      cut = Cut { piece: laid.placement.piece, color }
      (old @players)[seat].member == member
        and laid.seat == seat
        and @laid
          == (old @laid).with_item_at(number, Laid { ..laid, lifted_by: seat })
            + [Laid { placement: Placement { ..laid.placement, color }, seat }]
        and @has_restocked(old self, seat, Swap { give: cut, order: order else cut }, now)
        and every player in @players { player.passes == 0 }
    }
  }

  // An exchange that keeps every rule is never refused.
  claim if (old self).board() returns before {
    succeeds == any tile in before.tiles {
      cut = Cut { piece: tile.placement.piece, color }
      tile.number == number
        and (old @laid)[number].seat == (old self).seat_of(member)
        and tile.placement.color != color
        and (old self).may_use(member, cut, now)
        and @design.offers(order else cut)
        and before.may_recolor(tile, color)
    }
  }

  // The same shapes lie in the same places, so no ring is closed or broken.
  claim if succeeds and (old self).board() returns before and @board() returns after {
    any tile in before.tiles {
      tile.number == number
        and after.has_recolored(before, tile, color)
        and rings.has_same_rings(before, tile.number, after)
    }
  }

  // Nobody gains or loses a point, and the new tile's ring has scored just if the old one's had.
  claim every player: Size { @rings.score(player) == (old @rings).score(player) }
  claim if succeeds {
    every star in 0..(old @laid).size {
      @rings.closers.get(if star == number { (old @laid).size } else { star })
        == (old @rings).closers.get(star)
    }
  }

  claim if succeeds and @laid.size >= max_tiles { @is_over() }

  seat = @seat_to_move(member)
  board = @board()
  tile = board.tiles.first_where(it => it.number == number) else fail Refusal.no_such_tile
  if @laid[number].seat != seat { fail Refusal.not_your_tile }
  if tile.placement.color == color { fail Refusal.same_color }

  placement = Placement { ..tile.placement, color }
  restocked = @restocked_tray(seat, placement.cut(), order else placement.cut(), now)
  if board.clashing_neighbor(tile, color) is some(neighbor) { fail Misfit.colors_clash(neighbor) }

  @players[seat].tray = restocked
  for edit player in @players { player.passes = 0 }
  @laid[number].lifted_by = seat
  @rings.renumber(tile.number, @laid.size)
  @laid.push(Laid { placement, seat })
  @stage = @stage_after(seat)
  prove every after: Board {
    if after.design == @design and has_what_remains(after, @laid) {
      after.has_recolored(board, tile, color) and rings.has_same_rings(board, tile.number, after)
    }
  } by {
    only_one_is_recolored(old @laid, board, tile, color, seat, after)
    rings.rings_ignore_color(board, tile, color, after)
  }
}

proof fn only_one_is_recolored(
  record: [Laid],
  before: Board,
  was: Tile,
  color: Name,
  seat: Size,
  after: Board,
) {
  require after.design == before.design, before.tiles.has(was), has_what_remains(before, record)
  require before.next_number == record.size
  require has_what_remains(
    after,
    record.with_item_at(was.number, Laid { ..record[was.number], lifted_by: seat })
      + [Laid { placement: Placement { ..was.placement, color }, seat }],
  )

  claim after.has_recolored(before, was, color)

  tiles_agree(before, after)
  regions_agree(before, after)
}

// Before play begins this frees the seat. Afterward the player's turns are skipped.
pub fn Game.leave(edit self, member: Str) {
  claim succeeds == ((old self).seat_of(member) is not none and not (old self).is_over())

  seat = @seat_of(member) else fail Refusal.not_playing
  match copy @stage {
    :waiting => _ = @players.remove(seat)
    :over(_) => fail Refusal.game_over
    :turn_of(mover) => {
      @players[seat].has_left = true
      @stage = @stage_from(mover)
    }
  }
}

pub fn Game.end_early(edit self) {
  if @is_over() { fail Refusal.game_over }
  @stage = :over(:ended_by_teacher)
}

// Once the game is over, the seats with the most rings among those who stayed. It takes a ring to
// win.
pub fn Game.winners(self) -> List<Size> {
  claim every seat: Size {
    result.has(seat)
      == (@is_over()
        and @final_score(seat) > 0
        and every other in 0..@players.size { @final_score(other) <= @final_score(seat) })
  }

  if not @is_over() { return [] }

  var winners = List<Size>(), best = 1
  for seat, player in @players {
    invariant best >= 1 and (best == 1 or any other in 0..seat { @final_score(other) == best })
    invariant every other in 0..seat { @final_score(other) <= best }
    invariant every other: Size {
      winners.has(other) == (other < seat and @final_score(other) == best)
    }

    score = @rings.score(seat)
    if player.has_left or score < best { continue }
    if score > best { winners.clear() }
    best = score
    winners.push(seat)
  }

  winners
}

spec fn Game.final_score(self, seat: Size) -> Int {
  if seat < @players.size and not @players[seat].has_left { @rings.score(seat) } else { 0 }
}

// The seat whose turn it is. It fails outside play.
pub fn Game.mover(self) -> Size {
  match @stage {
    :waiting => fail Refusal.not_started
    :over(_) => fail Refusal.game_over
    :turn_of(seat) => seat
  }
}

fn Game.seat_to_move(self, member: Str) -> Size {
  seat = @seat_of(member) else fail Refusal.not_playing
  if @mover() != seat { fail Refusal.not_your_turn }
  seat
}

fn Game.restocked_tray(self, seat: Size, used: Cut, order: Cut, now: Moment) -> List<Held> {
  var held = copy @players[seat].tray
  tray.replace_piece(edit held, used, order, now)
  if not @design.offers(order) { fail Refusal.order_not_offered }
  held
}

fn Game.stage_after(self, seat: Size) -> Stage { @stage_from(seat + 1) }

// Gives the turn to the first player from this seat on who hasn't left, unless the game is over.
fn Game.stage_from(self, first: Size) -> Stage {
  claim result is not :waiting and result != :over(:frame_full)
  claim if @laid.size >= max_tiles { result == :over(:tile_limit) }

  if @laid.size >= max_tiles { return :over(:tile_limit) }

  for offset in 0..@players.size {
    seat = (first + offset) % @players.size
    if @players[seat].has_left { continue }
    all_passed = @players.all(player => player.has_left or player.passes >= passes_to_end)
    return if all_passed { :over(:all_passed) } else { :turn_of(seat) }
  }

  :over(:all_left)
}
