// truckdumps [--seed N] [--mixed]
//
// Runs the game on the terminal until the player quits.
import cli
import io
import screen_io { ScreenIo }
import terminal
import extra/term_ui as ui
import ./app { App, random_seed }
import ./pit { Ground }
import ./view

// Where This Truck Dumps, an ore blending game.
data Options {
  seed: Int?,   // play the shift with this number, and not a random one
  mixed: Bool,  // dig along the edge of the ore, where every third load is a gamble
}

Options is cli.Cli { seed as "--seed N" }

// How long the program has to finish after a signal such as SIGTERM.
const time_to_stop = 5s

// The game has no use for the mouse or Alt, so text can be selected, and Esc is never half a key.
const screen_options = ui.Options { uses_mouse: false, uses_alt: false }

// Takes over the terminal, runs the view until it ends, and then puts the terminal back.
fn run_on_screen(edit app: App) -> ui.Ending {
  (ending, received) = terminal.full_screen(time_to_stop, screen => with ScreenIo = screen.io() {
    ui.run(edit app, screen_options, (edit draft, edit provider) => with ui.View = edit provider {
      view.show(edit draft)
    })
  })

  // If a signal stopped the program, it exits by that signal once main has returned.
  if received is some(signal) { Signals.exit_with_signal(signal) }
  ending
}

fn main() -> u8 {
  options = cli.read<Options>("truckdumps") catch e { return cli.report(e) }
  ground: Ground = if options.mixed { :mixed } else { :ordinary }
  var app = App { ..App(options.seed else random_seed(), ground), screen: :help(:basics) }
  ending = run_on_screen(edit app) catch e {
    return io.report(1, "truckdumps: can't use the terminal: {e}")
  }

  match ending {
    :quit => 0
    :interrupted => 130  // as a shell reports Ctrl-C
  }
}
