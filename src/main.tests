// These tests run the real main on a fake terminal. Time is simulated, so waiting takes no time.
import sockets { FakeSignals }
import system { FakeEnv, FakeLog, FakeStdin, FakeStdout }
import unix { FakeTerminal }

with Env = FakeEnv.new(),
  Log = FakeLog.new(),
  Signals = FakeSignals.new(),
  Stdin = FakeStdin { input: [], stays_open: true },
  Stdout, Console = FakeStdout.new(),
  Terminal = FakeTerminal.new()

test "q quits, and the terminal is put back" {
  // If the q were lost, the program would rightly keep running.
  run_as_written()
  Stdin.after(2s, "q")
  expect main() == 0 and Terminal.mode is :normal
  expect Stdout.out.contains("Shift")
}

test "Ctrl-C isn't a success" {
  run_as_written()
  Stdin.after(1s, "\x03")
  expect main() == 130
}

test "Ctrl-C doesn't ask first, even in the middle of a shift" {
  run_as_written()
  Stdin.after(1s, "\rt")
  Stdin.after(2s, "\x03")
  expect main() == 130 and Stdout.out.contains("#1 → train")
}

test "Alt and a key reaches the game as Esc and then that key" {
  run_as_written()
  Stdin.after(1s, "\r\x1bt")
  Stdin.after(2s, "\x03")
  expect main() == 130 and Stdout.out.contains("#1 → train")
}

// Leaves the help, and plays a whole shift as far as its sixth receipt.
fn reach_last_receipt() {
  run_as_written()
  Env.arguments = ["--seed", "7"]
  Stdin.after(1s, "\rttttttttwwww\r".repeat(6))
}

test "q and then y quits from the last receipt" {
  reach_last_receipt()
  Stdin.after(2s, "q")
  Stdin.after(3s, "y")
  expect main() == 0 and Stdout.out.contains("Walk off this shift?")
}

test "Ctrl-C doesn't ask on the last receipt either" {
  reach_last_receipt()
  Stdin.after(2s, "\x03")
  expect main() == 130 and Stdout.out.contains("Train 6 is away")
  expect not Stdout.out.contains("Walk off")
}

test "the terminal is put back after SIGTERM" {
  run_as_written()  // If the signal were lost, the program would rightly keep running.
  Signals.after(1s, :term)
  _ = main()
  expect Terminal.mode is :normal and Signals.exit_signal == :term
}

test "it says so if there's no terminal" {
  Terminal.attached = false
  expect main() == 1 and Log.lines.any(line => line.contains("can't use the terminal"))
}

test "--seed chooses the shift" {
  run_as_written()
  Env.arguments = ["--seed", "4821"]
  Stdin.after(1s, "q")
  expect main() == 0 and Stdout.out.contains("Shift 4821")
}

test "--seed takes a negative number" {
  run_as_written()
  Env.arguments = ["--seed", "-5"]
  Stdin.after(1s, "q")
  expect main() == 0 and Stdout.out.contains("Shift -5")
}

test "--mixed digs that shift in mixed ground" {
  run_as_written()
  Env.arguments = ["--seed", "7", "--mixed"]
  Stdin.after(1s, "\r")
  Stdin.after(2s, "q")
  expect main() == 0 and Stdout.out.contains("Mixed shift 7") and Stdout.out.contains("52–70")
}

test "m on the opening screen does the same" {
  run_as_written()
  Env.arguments = ["--seed", "7"]
  Stdin.after(1s, "m\r")
  Stdin.after(2s, "\x0c")  // Ctrl-L redraws the whole title, and not just the cells that changed.
  Stdin.after(3s, "q")
  expect main() == 0 and Stdout.out.contains("Mixed shift 7") and Stdout.out.contains("52–70")
}

test "without --seed, the shift is a random one" {
  run_as_written()
  Random.below.answer_next(4820)
  Stdin.after(1s, "q")
  expect main() == 0 and Stdout.out.contains("Shift 4821")
}

test "a seed that isn't a number is refused" {
  Env.arguments = ["--seed", "iron"]
  expect main() == 2
}
