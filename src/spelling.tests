// Helpers that spell a call by its keys in a Game, with no screen.
import ./correction { Refusal }
import ./game { Game }

// The game once these keys have been typed at that second, or none if one of them isn't on offer.
// Fails with a Refusal unless that second is in a gap.
pub fn drafted_at(take game: Game, second: Size, keys: Str) -> Game? {
  game.go_to(second)
  game.begin_call()
  for key in keys.chars {
    game.choose(try game.choices().first_where(choice => choice.key == key))
  }

  game
}

// The game once that call has been sent too, or none if it's refused.
pub fn sent_at(take game: Game, second: Int, keys: Str) -> Game? {
  drafted = drafted_at(game, try Size.of(second), keys) catch Refusal(_) { return none }
  var sent = drafted else panic("a key of {keys} isn't on offer")
  sent.send_call()
  if sent.mode is :replaying(_, _) { sent } else { none }
}
