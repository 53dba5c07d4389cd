// The four ways to spend a turn: a move, a pass, a lift and an exchange.
part of game

// Lays a piece, and orders `order` in its place. Returns the stars whose rings it closed.
pub fn Game.lay(
  edit self,
  member: Str,
  placement: Placement,
  order: Cut,
  now: Moment,
) -> List<Size> {
  claim if fails { identical(self, old self) }
  claim if succeeds {
    (old @stage) is :turn_of(seat)
      and (old @players)[seat].member == member
      and @has_restocked(old self, seat, placement.cut(), order, now)
      and @laid == old @laid + [Laid { placement, seat }]
      and every star, closer in @rings.closers { (old @rings).closers.has(star) or closer == seat }
      and every player: Size {
        @rings.score(player)
          == (old @rings).score(player) + if player == seat { result.size } else { 0 }
      }
  }

  // The board accepted the piece, and a move that keeps every rule is never refused.
  claim succeeds
    == ((old self).may_use(member, placement.cut(), now)
      and @design.offers(order)
      and (old self).board().accepts(placement))

  // It awards and returns just the rings that are closed on the new board, and hadn't scored.
  claim if succeeds and @board() returns after {
    every star: Size {
      result.has(star) == (rings.has_ring(after, star) and not (old @rings).closers.has(star))
    }
  }

  claim if succeeds {
    every star: Size {
      @rings.closers.has(star) == (result.has(star) or (old @rings).closers.has(star))
    }
  }

  claim every star, closer in (old @rings).closers { @rings.closers.get(star) == closer }

  // Play never goes on in a full frame, or past the last piece.
  claim if succeeds and @board() returns after {
    (@stage == :over(:frame_full)) == outline.is_full(after)
  }

  claim if succeeds and @laid.size >= max_tiles { @is_over() }

  seat = @seat_to_move(member)
  restocked = @restocked_tray(seat, placement.cut(), order, now)
  var board = @board()
  board.lay(placement)

  @players[seat].tray = restocked
  @laid.push(Laid { placement, seat })
  closed = @rings.award(board, seat)

  // Without this, proving the type's claim takes a long search.
  prove every star, closer in @rings.closers { star < @laid.size and closer < @players.size }
  @end_board_turn(seat)
  if outline.is_full(board) { @stage = :over(:frame_full) }
  prove every rebuilt: Board {
    if @is_played_on(rebuilt) { identical(rebuilt, board) }
  } by {
    placements_decide(rebuilt, board)
  }

  closed
}

// Hands back a piece that's ready, for one that has to be cut.
pub data Swap { give: Cut, order: Cut }

pub fn Game.pass(edit self, member: Str, swap: Swap?, now: Moment) {
  claim if succeeds {
    (old @stage) is :turn_of(seat)
      and (old @players)[seat].member == member
      and if swap is some(it) {
        @has_restocked(old self, seat, it.give, it.order, now)
      } else {
        @keeps_trays_of(old self)
      }
  }

  claim if fails { identical(self, old self) }

  seat = @seat_to_move(member)
  if swap is some(it) {
    @players[seat].tray = @restocked_tray(seat, it.give, it.order, now)
  }

  @players[seat].passes += 1
  @stage = @stage_after(seat)
}

// Takes a tile that's in the way off the board, whoever laid it, and throws it away.
pub fn Game.lift(edit self, member: Str, number: Int) {
  claim if fails { identical(self, old self) }
  claim if succeeds {
    (old @stage) is :turn_of(seat)
      and (old @players)[seat].member == member
      and (old @laid).get(number) is some(laid)
      and laid.seat is not none
      and laid.lifted_by is none
      and @laid == (old @laid).with_item_at(number, Laid { ..laid, lifted_by: seat })
      and every player in @players { player.passes == 0 }
  }

  // A lift that keeps every rule is never refused.
  claim if (old self).board() returns before {
    succeeds
      == ((old @stage) is :turn_of(seat)
        and (old self).seat_of(member) == seat
        and any tile in before.tiles {
          tile.number == number
            and (old @laid)[number].seat is not none
            and not (old @rings).is_set_by_a_ring(before, tile)
            and outline.has_dead_edge(before, tile)
        })
  }

  // It never breaks a ring that has scored.
  claim if succeeds and (old self).board() returns before and @board() returns after {
    @rings.stay_closed(before, after)
  }

  seat = @seat_to_move(member)
  board = @board()
  tile = board.tiles.first_where(it => it.number == number) else fail Refusal.no_such_tile
  if @laid[number].seat is none or @rings.is_tile_set(board, tile) { fail Refusal.tile_set }
  if not outline.has_dead_edge(board, tile) { fail Refusal.no_dead_edge }

  @laid[number].lifted_by = seat
  @end_board_turn(seat)
  prove every after: Board {
    if after.design == @design and has_what_remains(after, @laid) {
      @rings.stay_closed(board, after)
    }
  } by {
    only_one_is_gone(old @laid, board, tile, seat, after)
    rings.scored_rings_survive(@rings, board, tile, after)
  }
}

// Throws away one of the player's own tiles, and puts the same piece in another color in its place.
// Without an `order`, the replacement is the same as the new piece.
pub fn Game.exchange(edit self, member: Str, number: Int, color: Name, order: Cut?, now: Moment) {
  claim if fails { identical(self, old self) }
  claim if succeeds {
    (old @stage) is :turn_of(seat) and (old @laid).get(number) is some(laid) and {
      cut = Cut { piece: laid.placement.piece, color }
      (old @players)[seat].member == member
        and laid.seat == seat
        and @laid
          == (old @laid).with_item_at(number, Laid { ..laid, lifted_by: seat })
            + [Laid { placement: Placement { ..laid.placement, color }, seat }]
        and @has_restocked(old self, seat, cut, order else cut, now)
        and every player in @players { player.passes == 0 }
    }
  }

  // An exchange that keeps every rule is never refused.
  claim if (old self).board() returns before {
    succeeds == any tile in before.tiles {
      cut = Cut { piece: tile.placement.piece, color }
      tile.number == number
        and (old @laid)[number].seat == (old self).seat_of(member)
        and tile.placement.color != color
        and (old self).may_use(member, cut, now)
        and @design.offers(order else cut)
        and before.may_recolor(tile, color)
    }
  }

  // The same shapes lie in the same places, so no ring is closed or broken.
  claim if succeeds and (old self).board() returns before and @board() returns after {
    any tile in before.tiles {
      tile.number == number
        and after.has_recolored(before, tile, color)
        and rings.has_same_rings(before, tile.number, after)
    }
  }

  // Nobody gains or loses a point, and the new tile's ring has scored just if the old one's had.
  claim every player: Size { @rings.score(player) == (old @rings).score(player) }
  claim if succeeds {
    every star in 0..(old @laid).size {
      @rings.closers.get(if star == number { (old @laid).size } else { star })
        == (old @rings).closers.get(star)
    }
  }

  claim if succeeds and @laid.size >= max_tiles { @is_over() }

  seat = @seat_to_move(member)
  board = @board()
  tile = board.tiles.first_where(it => it.number == number) else fail Refusal.no_such_tile
  if @laid[number].seat != seat { fail Refusal.not_your_tile }
  if tile.placement.color == color { fail Refusal.same_color }

  placement = Placement { ..tile.placement, color }
  restocked = @restocked_tray(seat, placement.cut(), order else placement.cut(), now)
  if board.clashing_neighbor(tile, color) is some(neighbor) { fail Misfit.colors_clash(neighbor) }

  @players[seat].tray = restocked
  @laid[number].lifted_by = seat
  @rings.renumber(tile.number, @laid.size)
  @laid.push(Laid { placement, seat })
  @end_board_turn(seat)
  prove every after: Board {
    if after.design == @design and has_what_remains(after, @laid) {
      after.has_recolored(board, tile, color) and rings.has_same_rings(board, tile.number, after)
    }
  } by {
    only_one_is_recolored(old @laid, board, tile, color, seat, after)
    rings.rings_ignore_color(board, tile, color, after)
  }
}

fn Game.seat_to_move(self, member: Str) -> Size {
  seat = @seat_of(member) else fail Refusal.not_playing
  if @mover() != seat { fail Refusal.not_your_turn }
  seat
}

fn Game.restocked_tray(self, seat: Size, used: Cut, order: Cut, now: Moment) -> List<Held> {
  var held = copy @players[seat].tray
  tray.replace_piece(edit held, used, order, now)
  if not @design.offers(order) { fail Refusal.order_not_offered }
  held
}

// Ends a turn that has changed the board, which starts the count of passes afresh.
fn Game.end_board_turn(edit self, seat: Size) {
  proved require @stage == :turn_of(seat)
  claim every player in @players { player.passes == 0 }
  claim if @laid.size >= max_tiles { @is_over() }

  for edit player in @players { player.passes = 0 }
  @stage = @stage_after(seat)
}
