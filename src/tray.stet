// The pieces that a player holds, or is waiting for.
import ./design { Cut }

const cutting_time = 24h

pub data Held { cut: Cut, ready_at: Moment }

pub type TrayRefusal = not_in_tray | being_cut(Moment)

// Uses up a piece that's ready, and orders another in its place.
pub fn replace_piece(edit tray: List<Held>, used: Cut, order: Cut, now: Moment) {
  claim succeeds == any held in old tray { held.cut == used and held.ready_at <= now }
  claim if fails { tray == old tray }
  claim if succeeds {
    any slot, held in old tray {
      held.cut == used
        and held.ready_at <= now
        and tray == (old tray).with_item_at(slot, Held { cut: order, ready_at: now + 24h })
    }
  }

  slot = tray.find_where(held => held.cut == used and held.ready_at <= now) else {
    soonest = tray.filter(held => held.cut == used).min_by(held => held.ready_at)
    fail if soonest is some(held) {
      TrayRefusal.being_cut(held.ready_at)
    } else {
      TrayRefusal.not_in_tray
    }
  }

  tray[slot] = Held { cut: order, ready_at: now + cutting_time }
}
