// All of the program's state: which scenario is open, and which have been solved in this run.
import ./game { Game }
import ./scenarios

pub data Notice { title: Text, text: Text }

pub type App {
  pub selected: Size = 0,
  pub readonly solved: Set<Size> = Set(),
  // The selected scenario, or none while the menu is showing.
  pub game: Game? = none,
  pub notice: Notice? = none,
}
  // A check mark is never taken away.
  claim every method { @solved.has_all(old @solved) }

pub fn App.new() -> App { App {} }

pub fn App.open_selected(edit self) { @game = Game.new(scenarios.all[@selected]) }

// If the scenario was won, the menu moves on to the next.
pub fn App.return_to_menu(edit self) {
  // The scenario that's left gets a check mark if it was won, and no other does.
  claim every scenario: Size {
    @solved.has(scenario)
      == ((old @solved).has(scenario)
        or (scenario == old @selected and old @game is some(left) and left.was_ever_won))
  }

  played = @game.take() else return
  if played.was_ever_won {
    @solved.add(@selected)
    @selected = min(@selected + 1, scenarios.all.size - 1)
  }
}
