// census
//
// Opens an invented empire on the terminal, and prints the bookmarks when the user leaves.
import cli
import io
import screen_io { ScreenIo }
import system { unquoted_line }
import tasks
import terminal
import extra/term_ui as ui
import ./app { App }
import ./bookmarks { Bookmarks }
import ./cast
import ./charter { Draft }
import ./keyboard { WithAltEscape }
import ./printout
import ./sketch { Audience }
import ./view

// Opens an invented empire of millions, down to any one household. The options fill in its form,
// or open a saved cast.
data Options {
  seed: Text?,      // any word or number
  peoples: Text?,   // names with commas between them, commonest first
  trades: Text?,    // the same, each in the singular
  open: cli.File?,  // carry on with the cast in a printout
}
  where open is none or (seed is none and peoples is none and trades is none),
    "--open can't be used with --seed, --peoples or --trades"

Options is cli.Cli { open as "--open FILE" }

fn Options.draft(self) -> Draft {
  sample = Draft {}
  Draft {
    seed: @seed else sample.seed,
    peoples: @peoples else sample.peoples,
    trades: @trades else sample.trades,
  }
}

// How long the program has to finish after a signal such as SIGTERM.
const time_to_stop = 5s

// The screen goes to the terminal even if standard output is a file, which then gets only the
// sketches.
fn run_on_screen(edit app: App) -> ui.Ending {
  (ending, received) = terminal.take_over_output(() => {
    terminal.full_screen(time_to_stop, screen => with ScreenIo = screen.io() {
      with ScreenIo = WithAltEscape {} {
        ui.run(edit app, (edit draft, edit provider) => {
          // After a signal, the keys that are still waiting are dropped. Handling them could use up
          // the time that's left to print the bookmarks.
          with ui.View = edit provider {
            if tasks.yield_now() { view.show(edit draft) } else { ui.quit() }
          }
        })
      }
    })
  })

  // If a signal stopped the program, it exits by that signal once main has returned.
  if received is some(signal) { Signals.exit_with_signal(signal) }
  ending
}

table exit_code(ending: ui.Ending) -> u8 {
  :quit        => 0
  :interrupted => 130  // as a shell reports Ctrl-C
}

// Returns the exit code, which is `code` unless standard output refuses them.
fn print_bookmarks(bookmarks: Bookmarks, audience: Audience, code: u8) -> u8 {
  claim printout.of called and io.write_stdout called
  claim before printout.of(_, reader) { reader == audience }
  claim before io.write_stdout(bytes) { last printout.of returned text and bytes == text.bytes }

  // If standard output refuses them, for any reason, they're shown on standard error.
  claim after io.write_stdout(_) failed _ { io.print_error called }
  claim before io.print_error(shown) { last printout.of returned text and shown == text }

  sketches = printout.of(bookmarks, audience)
  io.write_stdout(sketches) catch e {
    io.print_error(sketches)
    return io.report(1, "census: can't print the bookmarks, so they're shown above: {e}")
  }

  code
}

fn main() -> u8 {
  // However the screen ends, the program then tries to write out the bookmarks, and nothing else.
  claim after run_on_screen(_) returned _ { print_bookmarks called }
  claim after run_on_screen(_) failed _ { print_bookmarks called }
  claim never uses io.write_stdout except [print_bookmarks]
  claim never uses io.print_error except [print_bookmarks]

  options = cli.read<Options>("census") catch e { return cli.report(e) }
  var app = App { draft: options.draft() }
  if options.open is some(file) {
    app = App.open(file.path()) catch e {
      return match e {
        io.Error(error) => io.report(1, "census: can't open {error}")
        cast.Refusal(refusal) =>
          io.report(1, "census: can't open {file}: {unquoted_line(refusal.message())}")
      }
    }
  }

  code: u8 = exit_code(run_on_screen(edit app)) catch e {
    io.report(1, "census: can't use the terminal: {e}")
  }

  print_bookmarks(app.bookmarks, app.audience, code)
}
