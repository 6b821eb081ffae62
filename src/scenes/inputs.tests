// Inputs that the tests of several subjects generate or go through.
import ../panel { Step }

pub type FewFaults = List<Step> where it.size <= 6

// Each question, and the lines that lead to it under `--fail backlight-on`.
pub table Question | lead_up: Str {
  main_menu        | "standby\n"
  three_choices    | "on\n"
  warning          | "on\nforce\n"
  file_name        | "standby\nsave\n"
}

// The rows of the attempts that fail on the way to this question.
pub fn Question.failures(self) -> List<Text> {
  if self is :three_choices | :warning { ["FAILED: backlight on"] } else { [] }
}

// What may be pressed at a menu. `step` is how far it moves down the choices.
pub table Stroke | keys: Str   | text: Str | step: Int {
  down           | "\u{1b}[B"  | ""        | 1
  up             | "\u{1b}[A"  | ""        | -1
  page_down      | "\u{1b}[6~" | ""        | 0
  tab            | "\t"        | ""        | 0
  space          | " "         | " "       | 0
  o              | "o"         | "o"       | 0
  n              | "N"         | "N"       | 0
  ff             | "ff"        | "ff"      | 0
  y              | "y"         | "y"       | 0
  stand          | "stand"     | "stand"   | 0
  standby        | "StandBy"   | "StandBy" | 0
  power          | "power"     | "power"   | 0
  retry          | "retry"     | "retry"   | 0
  back           | "BACK"      | "BACK"    | 0
  clear          | "Clear"     | "Clear"   | 0
}

pub type Strokes = List<Stroke> where it.size <= 4

// What may be typed at a moment when it shouldn't count.
pub table Burst | keys: Str {
  y             | "y"
  yes           | "yes"
  enter         | "\r"
  whole_yes     | "yes\r"
  no            | "n\r"
  force         | "force\r"
  escape        | "\u{1b}"
  pasted_yes    | "\u{1b}[200~yes\u{1b}[201~"
  half_a_paste  | "\u{1b}[200~y"
}

pub type Bursts = List<(u8, Burst)> where it.size <= 6
