// All of the program's state.
import ./game { Game }
import ./scenarios

pub data App { game: Game }

pub fn App.new() -> App { App { game: Game.new(scenarios.all[0]) } }
