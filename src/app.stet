// All of the program's state: which scenario is open, and which have been solved in this run.
import ./game { Game }
import ./scenarios

pub data Notice { title: Text, text: Text }

pub data App {
  selected: Size = 0,
  solved: Set<Size> = Set(),
  // The selected scenario, or none while the menu is showing.
  game: Game? = none,
  notice: Notice? = none,
}

pub fn App.new() -> App { App {} }

pub fn App.open_selected(edit self) { @game = Game.new(scenarios.all[@selected]) }

// If the scenario was won, the menu moves on to the next.
pub fn App.return_to_menu(edit self) {
  played = @game.take() else return
  if played.was_ever_won {
    @solved.add(@selected)
    @selected = min(@selected + 1, scenarios.all.size - 1)
  }
}
