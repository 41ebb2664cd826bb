// README.md's example has to run as it's shown.
import ./player { Player, end, enter, up }
import ./screens { clock_on, draft_on, findings_on, read_back_on }

const readme: [u8] = embed "../README.md"

test "the example opens on the README's picture, and its steps win" {
  var player = Player.new()
  expect readme.contains("```text\n{player.press(enter).trim_end()}\n```")
  expect read_back_on(player.press("2")) == "taxi to Runway 9 via Alpha, Bravo, Otter 8"
  expect clock_on(player.press(up)) == "0:36"
  expect draft_on(player.press(enter + "2trc")) == "Otter 8, taxi to Runway 9 via Charlie"
  expect findings_on(player.press(enter + end)).contains("dropped the word Charlie")
}
