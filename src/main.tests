// These tests run the real main on a fake terminal. Time is simulated, so waiting takes no time.
import sockets { FakeSignals }
import system { FakeDisk, FakeEnv, FakeLog, FakeStdin, FakeStdout }
import unix { FakeTerminal }

fn with_home() -> FakeEnv {
  var env = FakeEnv.new()
  env.vars["HOME"] = "/home/ana"
  env
}

with Env = with_home(),
  Fs, Disk, FileInfo, FileControl = FakeDisk.new(),
  Log = FakeLog.new(),
  Signals = FakeSignals.new(),
  Stdin = FakeStdin { input: [], stays_open: true },
  Stdout, Console = FakeStdout.new(),
  Terminal = FakeTerminal.new()

test "q quits, and the terminal is put back" {
  // If the q were lost, the program would rightly keep running.
  run_as_written()
  Stdin.after(1s, "j")
  Stdin.after(2s, "q")
  expect main() == 0 and Terminal.mode is :normal
  expect Stdout.out.contains("Twelve")
}

test "--class chooses the class" {
  run_as_written()
  Env.arguments = ["--class", "31415"]
  Stdin.after(1s, "\r" + "t".repeat(12))
  Stdin.after(2s, "q")
  expect main() == 0 and Stdout.out.contains("31415")
}

test "a class that isn't a number is refused" {
  Env.arguments = ["--class", each("seven", "99999999999999999999")]
  expect main() == 2
}

test "Ctrl-C isn't a success" {
  run_as_written()
  Stdin.after(1s, "\x03")
  expect main() == 130
}

test "the terminal is put back after SIGTERM" {
  run_as_written()  // If the signal were lost, the program would rightly keep running.
  Signals.after(1s, :term)
  _ = main()
  expect Terminal.mode is :normal and Signals.exit_signal == :term
}

test "it says so if there's no terminal" {
  Terminal.attached = false
  expect main() == 1 and Log.lines.any(line => line.contains("can't use the terminal"))
}

test "the book is in the user's folder for data, unless --book names another" {
  run_as_written()
  (variable, arguments, file): (Str, List<Text>, Str) = each(
    ("UNRELATED", [], "/home/ana/.local/share/one-teacher/book"),
    ("XDG_DATA_HOME", [], "/data/one-teacher/book"),
    ("XDG_DATA_HOME", ["--book", "/new/folder"], "/new/folder/book"),
  )
  Env.vars[variable] = "/data"
  Env.arguments = arguments
  Stdin.after(1s, "\rtq")
  expect main() == 0 and Fs.files.keys() == ["{file}"]
}

test "XDG_DATA_HOME comes before LOCALAPPDATA, and that before HOME" {
  run_as_written()
  has_xdg = each(true, false)
  if has_xdg { Env.vars["XDG_DATA_HOME"] = "/x" }
  Env.vars["LOCALAPPDATA"] = "/l"
  Stdin.after(1s, "\rsq")
  expect main() == 0
  expect Fs.files.keys() == [if has_xdg { "/x/one-teacher/book" } else { "/l/one-teacher/book" }]
}

test "with no home folder, it asks for --book" {
  Env.vars.clear()
  expect main() == 1 and Log.lines.any(line => line.contains("--book"))
}
