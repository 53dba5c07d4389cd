// The pieces that a player holds, or is waiting for.
import ./design { Cut }

const cutting_time = 24h

pub data Held { cut: Cut, ready_at: Moment }

pub type TrayRefusal = not_in_tray | being_cut(Moment)

// Uses up a piece that's ready, and orders another in its place.
pub fn replace_piece(edit tray: List<Held>, used: Cut, order: Cut, now: Moment) {
  claim succeeds == any held in old tray { held.cut == used and held.ready_at <= now }
  claim if fails { tray == old tray }
  claim if succeeds { is_restocked(old tray, tray, used, order, now) }

  slot = tray.find_where(held => held.cut == used and held.ready_at <= now) else {
    soonest = tray.filter(held => held.cut == used).min_by(held => held.ready_at)
    fail if soonest is some(held) {
      TrayRefusal.being_cut(held.ready_at)
    } else {
      TrayRefusal.not_in_tray
    }
  }

  tray[slot] = Held { cut: order, ready_at: now + cutting_time }
}

// Whether the only difference is that a piece which was ready has given way to one that takes a
// day.
pub spec fn is_restocked(
  before: [Held],
  after: [Held],
  used: Cut,
  order: Cut,
  now: Moment,
) -> Bool {
  any slot, held in before {
    held.cut == used
      and held.ready_at <= now
      and after == before.with_item_at(slot, Held { cut: order, ready_at: now + 24h })
  }
}
