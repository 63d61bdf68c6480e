// The game that's being played, and each thing that the player can do to it.
import widgets/toasts
import ./playback
import ./rules/game { Game }
import ./rules/orders
import ./rules/refusal { Refusal }
import ./rules/track { Piece }
import ./rules/village

pub var game = Game(:sweetwater)

// Why the latest order wasn't carried out in full.
pub var refusal: Refusal? = none

// While a day is being shown, the page is a little behind the game.
pub live shown: Game = playback.step?.before else @game

pub fn give_order(places: [Piece]) {
  if playback.is_playing { return }
  @refusal = orders.first_refusal(orders.carry_out(edit @game, places))
}

pub fn run_or_skip() {
  if playback.is_playing { return playback.stop() }
  @refusal = none
  villages_before = @game.villages.size
  playback.play(@game.run_day())
  for i in villages_before..@game.villages.size {
    toasts.show(
      "Settlers are building {village.name(i)}. They'd like their track to stay forever.",
      duration: 9s,
    )
  }
}
