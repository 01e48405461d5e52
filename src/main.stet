// dominoes FILE [--plan]
//
// Edits the domino run in FILE and saves it there as it changes, or prints its setup plan.
import cli
import io
import screen_io { ScreenIo }
import terminal
import extra/term_ui as ui
import extra/tui { Style }
import ./app { App }
import ./design_json { Unreadable }
import ./keeper { Keeper }
import ./plan { plan_lines }
import ./run { Run }
import ./storage { Stored }
import ./view

// Designs a domino run. FILE is made if it's missing, and is saved as you work.
data Options {
  file: cli.File,
  plan: Bool,  // print the setup plan, instead of editing
}

Options is cli.Cli { file as "FILE" }

// How long the program has to finish after a signal such as SIGTERM.
const time_to_stop = 5s

// A change has to be saved within a quarter of a second, and writing it takes some of that.
const save_interval = 150ms

// What the program says when it exits with 1.
type ExitMessage { text: LogLine }

type State { app: App, keeper: Keeper }

fn load(path: Path) -> Stored {
  storage.load(path) catch e {
    fail ExitMessage {
      text: match e {
        io.Error(problem) => "can't read the design: {problem}"
        Unreadable(problem) => "that file doesn't hold a design: {problem.reason}"
      },
    }
  }
}

fn State.save(edit self) { @keeper.save(@app.revision, @app.timeline()) }

fn State.save_on_exit(edit self) { @keeper.save_on_exit(@app.revision, @app.timeline()) }

// No timer runs while the program is suspended, or while T searches. This has to see those keys
// before the view does, and passes them on.
fn save_before_waits(edit state: State) {
  ui.intercept_keys(event => {
    if event is :key(:char('z'), :ctrl) | :key(:char('T'), _) { state.save() }
    false
  })
}

// After a failure the player can work on.
fn autosave(edit state: State) {
  if state.keeper.is_save_owed(state.app.revision) and ui.every("save", save_interval) {
    state.save()
  }

  show_problems(state.keeper)
}

fn show_problems(keeper: Keeper) {
  style = Style { color: :red, bold: true }
  if keeper.history_problem() is some(cause) {
    ui.label("Undo won't outlast quitting: {cause}", style)
  }

  if keeper.problem is some(problem) {
    ui.label("Not saved: {problem.cause}", style)

    // The whole path might not fit.
    if problem.rescued_to?.name() is some(name) { ui.text("Your work is rescued in {name}", style) }
  }
}

fn edit_design(path: Path) -> u8 {
  var stored = load(path)
  stored.load_history()
  var state = State { app: App.resume(stored.timeline()), keeper: Keeper.new(stored) }

  // There's no use for the mouse, or for Alt, which would swallow a key that's typed just after
  // Esc.
  options = ui.Options { uses_mouse: false, uses_alt: false }
  (ending, received) = terminal.full_screen(time_to_stop, screen => with ScreenIo = screen.io() {
    ui.run(edit state, options, (edit draft, edit provider) => with ui.View = edit provider {
      save_before_waits(edit draft)
      view.show(edit draft.app)
      autosave(edit draft)
    })
  }) catch e {
    state.save_on_exit()
    report_unsaved(state)
    fail ExitMessage { text: "can't use the terminal: {e}" }
  }

  // If a signal stopped the program, it exits by that signal once main has returned.
  if received is some(signal) { Signals.exit_with_signal(signal) }

  state.save_on_exit()
  if state.app.wants_printout { print_plan(state.app.run) }
  report_unsaved(state)
  match ending {
    :quit => 0
    :interrupted => 130  // as a shell reports Ctrl-C
  }
}

// Fails if the design isn't in its own file, and says where it is.
fn report_unsaved(state: State) {
  problem = state.keeper.problem else return
  if problem.rescued_to is some(rescue) {
    fail ExitMessage { text: "can't save the design, so it's in {rescue}: {problem.cause}" }
  }

  Console.print(design_json.encode(state.app.run.design).trim_end())
  fail ExitMessage { text: "can't save the design, so it's printed above: {problem.cause}" }
}

fn print_plan(run: Run) {
  for line in plan_lines(run) { Console.print(line) }
}

fn print_saved_plan(path: Path) -> u8 {
  stored = load(path)
  if not stored.exists() {
    fail ExitMessage { text: "can't read the design: {io.error(path, :missing)}" }
  }

  print_plan(Run.of(stored.timeline().present.value))
  0
}

fn main() -> u8 {
  options = cli.read<Options>("dominoes") catch e { return cli.report(e) }
  path = options.file.path()
  (if options.plan { print_saved_plan(path) } else { edit_design(path) }) catch message {
    io.report(1, "dominoes: {message.text}")
  }
}
