// A menu's choices, and which of them an answer picks.

pub data Choice { word: Text, meaning: Text }

pub fn Choice.label(self) -> Text { "{@word.pad_end(9)}{@meaning}" }

// Returns the index of the choice whose whole word was typed.
pub fn find_word(choices: [Choice], typed: Str) -> Size? {
  word = typed.trim().lower_ascii()
  choices.find_where(choice => choice.word == word)
}

pub fn reminder(choices: [Choice]) -> Text {
  "Type one of: {choices.map(choice => choice.word).join(", ")}"
}

// A menu on a terminal, with the answer so far. `reached` is none until an arrow is pressed.
pub type Menu { pub readonly choices: List<Choice>, pub typed: Text = "", reached: Size? = none }
  where not choices.is_empty(), (reached else 0) < choices.size

pub fn Menu.new(take choices: List<Choice>) -> Menu {
  proved require not choices.is_empty()

  Menu { choices }
}

// The choice that the arrows move from.
pub fn Menu.cursor(self) -> Size { @reached else 0 }

// An arrow wraps around at the ends, and replaces whatever was typed.
pub fn Menu.move(edit self, rows: i8) {
  @reached = (@cursor() + rows).floor_mod(@choices.size)
  @typed = ""
}

pub fn Menu.clear_answer(edit self) {
  @reached = none
  @typed = ""
}

// The index of the choice that Enter would pick.
pub fn Menu.pick(self) -> Size? {
  if @typed.is_empty() { @reached } else { find_word(@choices, @typed) }
}
