// stemma FILE
//
// Reads an inspection list, and shows it on the terminal, to browse and correct.
import cli
import io
import screen_io { ScreenIo }
import system
import terminal
import extra/term_ui as ui
import ./draft { Draft }
import ./list_file { ListFile }
import ./sheet
import ./view { App }

// Browses the surviving prints of a film by their shared flaws.
data Options {
  // A CSV table whose columns are flaw, scene and then one for each print. Each print's cell says
  // physical, copied, absent or missing.
  list: cli.File,
}

Options is cli.Cli { list as "FILE" }

// How long the program has to finish after a signal such as SIGTERM.
const time_to_stop = 5s

// Takes over the terminal, runs the view until it ends, and then puts the terminal back.
fn run_on_screen(take app: App) -> ui.Ending {
  (ending, received) = terminal.full_screen(time_to_stop, screen => with ScreenIo = screen.io() {
    ui.run(edit app, (edit state, edit provider) => with ui.View = edit provider {
      view.show(edit state)
    })
  })

  // If a signal stopped the program, it exits by that signal once main has returned.
  if received is some(signal) { Signals.exit_with_signal(signal) }
  ending
}

fn main() -> u8 {
  // **Nothing but a save writes to any file.**
  claim never uses files except [files.read, Draft.save]

  options = cli.read<Options>("stemma") catch e { return cli.report(e) }
  path = options.list.path()
  text = io.read_text(path) catch e { return io.report(1, "stemma: {e}") }
  inspection = sheet.parse(text) catch e {
    return io.report(1, "stemma: {options.list}: {system.unquoted_line(e.message())}")
  }

  draft = Draft.new(ListFile.new(path, text), inspection)
  ending = run_on_screen(App { draft }) catch e {
    return io.report(1, "stemma: can't use the terminal: {e}")
  }

  match ending {
    :quit => 0
    :interrupted => 130  // as a shell reports Ctrl-C
  }
}
