// Plays random games with lifts and exchanges, and compares them with a plain record and the model.
import random
import ./design { Design, Name }
import ./game { Game, Refusal, day, played_alone, with_record }
import ./geometry/drawn { one_of }
import ./model { Model }
import ./placement { Placement }
import ./random_play

// The test's own record of the board, in which a lifted piece is simply forgotten.
data Ledger { design: Design, tiles: List<(Size, Placement)>, scored: List<Size> = [] }

fn Ledger.model(self) -> Model { Model(@design, @tiles.map(((_, placement)) => placement)) }

fn Ledger.ringed_stars(self) -> List<Size> {
  @model().ringed_stars().map(position => @tiles[position].0)
}

fn Ledger.lift_refusal(self, number: Int) -> Refusal? {
  position = @tiles.find_where(tile => tile.0 == number) else return :no_such_tile
  model = @model()
  is_in_ring = any other, tile in model.tiles {
    @scored.has(@tiles[other].0) and tile.touches(model.tiles[position])
  }

  if is_in_ring or (number == 0 and @design.first_tile is not none) { return :tile_set }
  if model.has_dead_edge(position) { none } else { :no_dead_edge }
}

fn try_lift(edit game: Game, number: Int) -> Refusal? {
  game.lift("ann", number) catch refusal { return refusal }
  none
}

// The first tile is the likeliest to be ringed, so it counts as Ann's, and she can exchange it.
fn begun_by_ann(design: Design) -> Game {
  first = design.first_tile else return played_alone(design)
  with_record(Design { ..design, first_tile: none }, [first])
}

// Tries to exchange one of Ann's tiles, while all of her tray is ready.
fn Ledger.check_exchange(edit self, edit game: Game, position: Size, color: Name, now: Moment) {
  (number, placement) = @tiles[position]
  (successor, recolored) = (game.laid.size, Placement { ..placement, color })
  others = @tiles.filter(tile => tile.0 != number)
  model = Model(@design, others.map(tile => tile.1))
  clash = model.tiles.find_where(other => model.clash(model.tile_for(recolored), other))
  if number == 0 and @design.first_tile is not none {
    expect game.exchange("ann", number, color, none, now) fails :not_your_tile
  } else if placement.color == color {
    expect game.exchange("ann", number, color, none, now) fails :same_color
  } else if clash is some(other) {
    game.exchange("ann", number, color, none, now) catch :colors_clash(neighbor) {
      expect neighbor == others[other].0
      return
    }

    panic("colors that clash were accepted")
  } else {
    game.exchange("ann", number, color, none, now)
    @tiles = others + [(successor, recolored)]
    @scored = @scored.map(scored => if scored == number { successor } else { scored })
  }
}

test "in random games, lifts, exchanges and rings are the model's, and no scored ring is broken" (
  seed: u32,
) {
  set_time_limit(5m)
  var rng = random.new(seed)
  design = random_play.spoilable_design(edit rng)
  var game = each(played_alone(design), begun_by_ann(random_play.with_green(edit rng, design)))
  var ledger = Ledger {
    design: game.design,
    tiles: game.laid.map(first => (Size(0), first.placement)),
  }

  for turn in 0..20 {
    if random_play.listed_move(edit rng, game.board()) is some(move) {
      model = ledger.model()
      expect model.misfit(model.tile_for(move)) is none
      ledger.tiles.push((game.laid.size, move))
      closed = game.lay("ann", move, move.cut(), day(2 * turn))
      expect closed == ledger.ringed_stars().filter(number => not ledger.scored.has(number))
      ledger.scored += closed
      if game.is_over() { break }
    }

    if not ledger.tiles.is_empty() {
      // Scored stars are few, so the latest is tried half the time.
      latest = ledger.tiles.find_where(tile => ledger.scored.last() == tile.0)
      position = if latest is some(it) and rng.below(2) == 0 {
        it
      } else {
        rng.below(ledger.tiles.size)
      }

      piece = game.design.piece(ledger.tiles[position].1.piece) else panic("it's in the design")
      ledger.check_exchange(edit game, position, one_of(edit rng, piece.colors), day(2 * turn + 1))
    }

    for _ in 0..2 {
      number = rng.below(game.laid.size + 1)
      refusal = ledger.lift_refusal(number)
      expect try_lift(edit game, number) == refusal
      if refusal is none { ledger.tiles.retain(tile => tile.0 != number) }
    }

    expect game.board().tiles.map(tile => (tile.number, tile.placement)) == ledger.tiles
    expect ledger.ringed_stars() == ledger.scored.sorted()
  }
}
