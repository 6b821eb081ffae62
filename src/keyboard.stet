// Asks questions on a terminal, a key at a time. Fails with NoTerminal if it can't draw on one.

import screen_io { ScreenIo }
import terminal
import extra/term_ui as ui
import extra/tui { Run, Style }
import ./menu { Choice, Menu, reminder }

const bold = Style { bold: true }

// Returns the index of the choice, or none if there's no answer.
pub fn choose(question: Str, choices: [Choice]) -> Size? {
  proved require not choices.is_empty()

  var menu = Menu(choices), answer: Size? = none
  run((edit provider) => with ui.View = edit provider {
    ui.intercept_keys(event => {
      match event {
        :key(:up, :plain) => menu.move(-1)
        :key(:down, :plain) => menu.move(1)
        :key(:escape, _) | :key(:char('c' | 'd'), :ctrl) => {
          echo(question, "")
          ui.quit()
        }
        else => return false
      }

      true
    })

    if answer_field(question, edit menu.typed) {
      answer = menu.pick()
      if answer is some(index) {
        echo(question, choices[index].label())
        ui.quit()
      } else {
        echo(question, menu.typed)
        ui.print(reminder(choices))
        menu = Menu(choices)
      }
    }

    draw_choices(menu)
  })

  answer
}

// Only the choice that Enter would pick is colored.
fn draw_choices(menu: Menu) {
  marked = menu.pick() else menu.cursor()
  _ = ui.list("choices", menu.choices.size, marked, takes_focus: false, height: :fit, index => {
    style = if menu.pick() == index { Style { color: :cyan } } else { Style {} }
    ui.label("{if index == marked { ">" } else { " " }} {menu.choices[index].label()}", style)
  })
}

// Returns true at Enter.
fn answer_field(question: Str, edit typed: Text) -> Bool {
  var is_entered = false
  ui.with_size(height: :fit, (columns, _) => {
    // On a narrow terminal, the question would leave no room beside it.
    is_beside = tui.display_width(question) + 10 <= columns
    if not is_beside { ui.text(question, bold) }
    ui.row(gap: 1, () => {
      if is_beside { ui.label(question, bold) }
      is_entered = ui.text_input("answer", edit typed, max_rows: Size.largest())
    })
  })

  is_entered
}

// Leaves the question and its answer on the screen.
fn echo(question: Str, answer: Str) {
  ui.print_runs([Run { text: "{question} ", style: bold }, Run { text: answer }])
}

fn run(view: fn(edit ui.ViewProvider)) {
  options = ui.Options {
    theme: ui.Theme { selection: Style {}, inactive_selection: Style {} },
    leaves_type_ahead: true,
  }

  _ = terminal.prompt(screen => with ScreenIo = screen { ui.run_without_undo(options, view) })
}
