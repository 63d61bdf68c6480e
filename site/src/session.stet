// The game that's being played, and each thing that the player can do to it.
import ./rules/game { Game }
import ./rules/orders
import ./rules/refusal { Refusal }
import ./rules/track { Piece }

pub var game = Game(:sweetwater)

// Why the latest order wasn't carried out in full.
pub var refusal: Refusal? = none

pub fn give_order(places: [Piece]) {
  @refusal = orders.first_refusal(orders.carry_out(edit @game, places))
}
