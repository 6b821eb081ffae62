// Draws questions on the terminal, and reads their answers a key at a time. Standard input has to
// be that terminal.
//
// A question fails with NoTerminal if it can't be drawn, with Interrupted if the program is
// stopped, and with an FsError if the keys can't be read.

import screen_io { Interrupted, ScreenIo }
import tasks
import terminal
import unix
import extra/term_ui as ui
import extra/tui { Run, Style }
import ./menu { Choice, Menu, reminder }
import ./stop

const bold = Style { bold: true }

// Returns the word of the choice, or none if there's no answer.
pub fn choose(prompt: Str, choices: [Choice]) -> Text? {
  proved require not choices.is_empty()

  var menu = Menu(choices), answer: Text? = none
  run(drops_stray_enter: false, (edit provider) => with ui.View = edit provider {
    ui.intercept_keys(event => {
      match event {
        :key(:up, :plain) => menu.move(-1)
        :key(:down, :plain) => menu.move(1)
        else => return false
      }

      true
    })

    if answer_field(prompt, edit menu.typed) {
      if menu.pick() is some(index) {
        answer = menu.choices[index].word
        echo(prompt, menu.choices[index].label())
        ui.quit()
      } else {
        echo(prompt, menu.typed)
        ui.print(reminder(choices))
        menu.clear_answer()
      }
    }

    draw_choices(menu)
  })

  answer
}

// Returns the line that was typed, trimmed, or none if there's no answer.
pub fn ask_for_text(prompt: Str) -> Text? {
  var typed = "", answer: Text? = none
  run(drops_stray_enter: true, (edit provider) => with ui.View = edit provider {
    if answer_field(prompt, edit typed) {
      answer = typed.trim()
      echo(prompt, typed)
      ui.quit()
    }
  })

  answer
}

// The danger is printed, so that a small terminal has all of it in its scrollback. Keys are dropped
// before the prompt and not after it, so that an answer to it isn't lost.
pub fn warn(danger: Str, prompt: Str) -> Text? {
  print_lines(danger.lines())
  drop_typed_keys()
  ask_for_text(prompt)
}

fn print_lines(lines: [Str]) {
  with_screen(screen => with ScreenIo = screen {
    for line in lines {
      styled = tui.format_runs([Run { text: line, style: bold }], ScreenIo.palette())
      _ = ScreenIo.draw("{styled}\n")
    }
  })
}

// Reads until no more keys come.
pub fn drop_typed_keys() {
  while read_waiting_keys() {}
}

// Returns whether there were any, or fails if the terminal can't be read.
fn read_waiting_keys() -> Bool {
  if has_keys(read_within(10ms)) { return true }

  // Only a raw terminal hands over an unfinished line. It would also garble what a logger prints
  // meanwhile, so this read doesn't wait.
  previous = set_input_mode(:raw)
  unfinished = read_within(0s)
  _ = set_input_mode(previous)
  has_keys(unfinished)
}

// Under a time limit, a read that started late would give up without looking for keys.
fn read_within(patience: Duration) -> Stdin.read {
  tasks.cancel_when(() => Stdin.read(4096), () => { _ = tasks.sleep(patience) })
}

fn has_keys(read: Stdin.read) -> Bool {
  if read is :failed(reason) { fail reason }
  read is :ok(_)
}

fn set_input_mode(mode: unix.InputMode) -> unix.InputMode {
  match Terminal.set_input_mode(mode) {
    :done(previous) => previous
    :failed(reason) => fail reason
  }
}

// Esc, Ctrl-C and Ctrl-D leave a question with no answer.
table is_cancel(event: tui.Event) -> Bool {
  :key(:escape, _)              => true
  :key(:char('c' | 'd'), :ctrl) => true

  // A Ctrl-D that's typed ahead arrives as a zero byte, which is also Ctrl-Space.
  :key(:char(' '), :ctrl)       => true

  // An Esc with [ or O right behind it arrives as Alt.
  :key(:char(_), :alt)          => true
  else                          => false
}

// Whether a key that cancels is among these, which a terminal has sent as a line.
pub fn has_cancel(line: [u8]) -> Bool {
  var keys = tui.InputParser.new(line.size)
  keys.push(line)
  keys.flush()
  while keys.next_without_alt() is some(event) {
    if is_cancel(event) { return true }
  }

  false
}

// Only the choice that Enter would pick is colored.
fn draw_choices(menu: Menu) {
  marked = menu.pick() else menu.cursor()
  _ = ui.list("choices", menu.choices.size, marked, takes_focus: false, height: :fit, index => {
    style = if menu.pick() == index { Style { color: :cyan } } else { Style {} }
    ui.label("{if index == marked { ">" } else { " " }} {menu.choices[index].label()}", style)
  })
}

// Returns true at Enter, and ends the question at a key that cancels it.
fn answer_field(prompt: Str, edit typed: Text) -> Bool {
  ui.intercept_keys(event => {
    if not is_cancel(event) { return false }
    echo(prompt, "")
    ui.quit()
    true
  })

  var is_entered = false
  ui.with_size(height: :fit, (columns, _) => {
    // On a narrow terminal, the prompt would leave no room beside it.
    is_beside = tui.display_width(prompt) + 10 <= columns
    if not is_beside { ui.text(prompt, bold) }
    ui.row(gap: 1, () => {
      if is_beside { ui.label(prompt, bold) }
      is_entered = ui.text_input("answer", edit typed, max_rows: Size.largest())
    })
  })

  is_entered
}

// Leaves the prompt and its answer on the screen.
fn echo(prompt: Str, answer: Str) {
  ui.print_runs([Run { text: "{prompt} ", style: bold }, Run { text: answer }])
}

fn run(drops_stray_enter: Bool, view: fn(edit ui.ViewProvider)) {
  options = ui.Options {
    theme: ui.Theme { selection: Style {}, inactive_selection: Style {} },
    leaves_type_ahead: true,
    drops_stray_enter,
    uses_alt: false,  // Otherwise an Esc is lost if another key follows it quickly.
  }

  var is_interrupted = false
  with_screen(screen => with ScreenIo = screen {
    is_interrupted = ui.run_without_undo(options, view) is :interrupted
  })

  if is_interrupted { fail_if_unreadable() }
}

// A view ends in the same way at a read that failed as at the end of the input. Only another read
// can tell them apart.
fn fail_if_unreadable() { _ = read_waiting_keys() }

fn with_screen(draw: fn(terminal.PromptIo)) {
  // Once the program is stopped, a Ctrl-C inside terminal.prompt would kill it.
  if not stop.has_come() { stop.around_prompt(() => terminal.prompt(draw)) }
  if stop.has_come() { fail Interrupted {} }
}
