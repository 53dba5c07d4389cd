// Why the scores add up, and why a lift or an exchange changes just one tile.
part of game

// Every ring is a point for just one player.
pub proof fn scores_add_up(game: Game) {
  claim range_list(0, game.players.size).sum(seat => game.rings.score(seat))
    == game.rings.closers.size

  counts_add_up(game.rings.closers.values(), game.players.size)
}

proof fn counts_add_up(closers: [Size], seats: Size) {
  claim range_list(0, seats).sum(seat => closers.count(it => it == seat))
    == closers.count(it => it < seats)
}

proof fn only_one_is_gone(record: [Laid], before: Board, lifted: Tile, seat: Size, after: Board) {
  require after.design == before.design, before.tiles.has(lifted), has_what_remains(before, record)
  require has_what_remains(after, record.with_item_at(lifted.number, Laid {
    ..record[lifted.number],
    lifted_by: seat,
  }))

  claim every tile in after.tiles { before.tiles.has(tile) }
  claim every tile in before.tiles { tile == lifted or after.tiles.has(tile) }

  tiles_agree(before, after)
}

proof fn only_one_is_recolored(
  record: [Laid],
  before: Board,
  was: Tile,
  color: Name,
  seat: Size,
  after: Board,
) {
  require after.design == before.design, before.tiles.has(was), has_what_remains(before, record)
  require before.next_number == record.size
  require has_what_remains(
    after,
    record.with_item_at(was.number, Laid { ..record[was.number], lifted_by: seat })
      + [Laid { placement: Placement { ..was.placement, color }, seat }],
  )

  claim after.has_recolored(before, was, color)

  tiles_agree(before, after)
  regions_agree(before, after)
}
