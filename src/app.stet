// All of the program's state: which scenario is open, and which have been solved in this run.
import ./game { Game }
import ./numbered
import ./scenarios
import ./traffic { Number, last_number }

pub data Notice { title: Text, text: Text }

// The menu has a row for each of the six scenarios, and then this one.
pub const numbered_row = scenarios.all.size

pub type App {
  pub readonly selected: Size = 0,
  pub readonly solved: Set<Size> = Set(),
  // The numbered row's number, or none if no digit is left.
  pub readonly number: Number? = 1,
  pub readonly solved_numbers: Set<Number> = Set(),
  // Whether a digit or Backspace has been typed since the player came to the numbered row.
  is_typing: Bool = false,
  // The selected scenario, or none while the menu is showing.
  pub game: Game? = none,
  pub notice: Notice? = none,
}
  // A check mark is never taken away.
  claim every method { @solved.has_all(old @solved) }
  claim every method { @solved_numbers.has_all(old @solved_numbers) }

pub fn App.new() -> App { App {} }

pub fn App.in_morning(number: Number) -> App {
  var app = App { selected: numbered_row, number }
  app.open_selected()
  app
}

pub fn App.select(edit self, row: Size) {
  if row != @selected { @is_typing = false }
  @selected = row
}

// A digit that's typed first replaces the old number. One that would make no morning's is ignored.
pub fn App.type_digit(edit self, digit: Size) {
  require digit <= 9

  so_far = if @is_typing and @number is some(typed) { typed } else { 0 }
  longer = Number.of(10 * so_far + digit) else return
  @number = longer
  @is_typing = true
}

pub fn App.remove_digit(edit self) {
  if @number is some(typed) { @number = Number.of(typed / 10) }
  @is_typing = true
}

pub fn App.open_selected(edit self) {
  if @selected < numbered_row {
    @game = Game.new(scenarios.all[@selected])
  } else if @number is some(typed) {
    @game = Game.new(numbered.scenario(typed))
  }
}

// In a draft, q is beside keys that spell the call, and a slip would lose every check mark. But no
// draft shows on a terminal that's too small.
pub fn App.can_quit(self, is_terminal_too_small: Bool) -> Bool {
  is_terminal_too_small or @game?.mode is not some(:drafting(_, _))
}

// If the scenario was won, the menu moves on to the next.
pub fn App.return_to_menu(edit self) {
  spec was_won = old @game is some(left) and left.was_ever_won
  spec was_numbered = old @selected >= numbered_row

  // The scenario that's left gets a check mark if it was won, and no other does.
  claim every scenario: Size {
    @solved.has(scenario)
      == ((old @solved).has(scenario)
        or (was_won and not was_numbered and scenario == old @selected))
  }

  claim every number: Number {
    @solved_numbers.has(number)
      == ((old @solved_numbers).has(number) or (was_won and was_numbered and old @number == number))
  }

  // Only a win moves the number on, and the last stays.
  claim if was_won and was_numbered and old @number is some(before) and before < 999 {
    @number == before + 1
  } else {
    @number == old @number
  }

  played = @game.take() else return
  @is_typing = false
  if not played.was_ever_won { return }
  if @selected < numbered_row {
    @solved.add(@selected)
    @selected += 1
  } else {
    won = @number else panic("a morning was opened with no number")
    @solved_numbers.add(won)
    @number = min(won + 1, last_number)
  }
}
