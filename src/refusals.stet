// What a client is told when a design or a move is refused.
import error { Error }
import ./design { DesignFault }
import ./game { Refusal }
import ./geometry/shape { ShapeFault }

pub fn of_design(fault: DesignFault) -> Error {
  reason: error.Sentence = match fault {
    :bad_piece(position, why) => "pieces[{position}] {describe(why)}"
    :bad_frame(why) => "the frame {describe(why)}"
    :repeated_name => "a list of pieces or colors has the same name twice"
    :unknown_color => "a piece or a rule names a color that isn't in colors"
    :no_star => "no piece is a star, so nobody could score"
    :frame_too_sharp => "the frame has a corner sharper than any piece"
    :tray_not_offered => "the tray has a piece or a color that the design doesn't offer"
  }

  error.bad_request(reason, code: "bad_design")
}

fn describe(fault: ShapeFault) -> error.Sentence {
  match fault {
    :not_closed => "doesn't close"
    :touches_itself => "touches or crosses itself"
    :clockwise => "runs clockwise, or has its outside angles"
  }
}

pub fn of_game(refusal: Refusal) -> Error {
  reason: error.Sentence = match refusal {
    :not_waiting => "the game has no free seat"
    :already_seated => "you already have a seat"
    :not_playing => "you have no seat in this game"
    :not_your_turn => "it isn't your turn"
    :not_started => "the game is still waiting for players"
    :game_over => "the game is over"
    :order_not_offered => "the design has no such piece in that color to order"
  }

  error.conflict(reason, code: "{refusal}")
}
