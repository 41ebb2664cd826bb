// All of the program's state.
import ./game { Game }
import ./scenarios

pub data Notice { title: Text, text: Text }

pub data App { game: Game, notice: Notice? = none }

pub fn App.new() -> App { App { game: Game.new(scenarios.all[0]) } }
