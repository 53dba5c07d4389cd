// What a client is told when a design or a move is refused.
import error { Error }
import ./board { Misfit }
import ./design { DesignFault }
import ./game { Refusal }
import ./geometry/shape { ShapeFault }
import ./tray { TrayRefusal }

pub fn of_design(fault: DesignFault) -> Error {
  match fault {
    :bad_piece(position, why) => bad_design("pieces[{position}] {describe(why)}")
    :bad_frame(why) => bad_design("the frame {describe(why)}")
    :repeated_name => bad_design("a list of pieces or colors has the same name twice")
    :unknown_color => bad_design("a piece or a rule names a color that isn't in colors")
    :no_star => bad_design("no piece is a star, so nobody could score")
    :frame_too_sharp => bad_design("the frame has a corner sharper than any piece")
    :tray_not_offered => bad_design("the tray has a piece or a color that the design doesn't offer")
    :first_tile_terms_too_large =>
      bad_design("first_tile's place may have terms of at most a billion")
    // The field begins the message with the teacher's name for the piece, which isn't logged.
    :notch_too_sharp(position, name) => error.with_field(
      bad_design("has a notch that's sharper than any piece, and that the frame can't fill"),
      "pieces[{position}] ({name})",
      logged_as: "pieces[{position}]",
    )
  }
}

pub fn of_first_tile(misfit: Misfit) -> Error {
  bad_design("first_tile doesn't fit: {explain(misfit).1}")
}

pub fn of_full_frame() -> Error {
  bad_design("first_tile fills the frame, so nobody could move")
}

fn bad_design(reason: error.Sentence) -> Error { error.bad_request(reason, code: "bad_design") }

fn describe(fault: ShapeFault) -> error.Sentence {
  match fault {
    :not_closed => "doesn't close"
    :touches_itself => "touches or crosses itself"
    :clockwise => "runs clockwise, or has its outside angles"
  }
}

// Runs a turn or a preview. If that's refused, it fails with what the client is told.
pub fn as_errors<T>(attempt: fn() -> T fails Refusal | TrayRefusal | Misfit) -> T {
  attempt() catch e {
    fail match e {
      Refusal(refusal) => of_game(refusal)
      TrayRefusal(refusal) => of_tray(refusal)
      Misfit(misfit) => of_misfit(misfit)
    }
  }
}

pub fn of_game(refusal: Refusal) -> Error {
  reason: error.Sentence = match refusal {
    :not_waiting => "the game has no free seat"
    :already_seated => "you already have a seat"
    :not_playing => "you have no seat in this game"
    :not_your_turn => "it isn't your turn"
    :not_started => "the game is still waiting for players"
    :game_over => "the game is over"
    :order_not_offered => "the design has no such piece in that color to order"
    :no_such_tile => "that tile was never laid, or is already lifted"
    :tile_set => "that's the design's first tile, or part of a ring that has scored"
    :no_dead_edge => "none of that tile's open edges is dead"
    :not_your_tile => "you didn't lay that tile"
    :same_color => "that tile has that color already"
  }

  error.conflict(reason, code: "{refusal}")
}

fn of_tray(refusal: TrayRefusal) -> Error {
  match refusal {
    :not_in_tray => error.conflict("your tray has no such piece in that color", code: "not_in_tray")
    :being_cut(ready_at) =>
      error.conflict("that piece is being cut until {ready_at}", code: "being_cut")
  }
}

fn of_misfit(misfit: Misfit) -> Error {
  (code, reason) = explain(misfit)
  error.conflict(reason, code)
}

// Returns a code for programs, and a reason for people.
fn explain(misfit: Misfit) -> (error.Sentence, error.Sentence) {
  match misfit {
    :not_offered => ("not_offered", "the design has no such piece in that color")
    :overlaps(tile) => ("overlaps", "the piece would overlap tile {tile}")
    :crosses_frame => ("crosses_frame", "the piece would cross the frame")
    :not_against_edge =>
      ("not_against_edge", "a side has to lie along an open edge, flush with one of its ends")
    :sharp_corner => ("sharp_corner", "it would leave a corner sharper than any piece")
    :colors_clash(tile) => ("colors_clash", "that color may not border tile {tile}'s")
  }
}
