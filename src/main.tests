// These tests run the real main on a fake terminal. Time is simulated, so waiting takes no time.
import sockets { FakeSignals }
import system { FakeDisk, FakeEnv, FakeLog, FakeStdin, FakeStdout }
import unix { FakeTerminal }

fn disk_with_lists() -> FakeDisk {
  var disk = FakeDisk.new()
  disk.write_file("list.csv", "flaw,scene,Oslo,Rome\nHair,Quay,physical,copied\n")
  disk.write_file("typo.csv", "flaw,scene,Oslo\nHair,Quay,coped\n")
  disk.write_file("name.csv", "flaw,scene,Oslo,Lost source 1,Lima\nHair,Quay,c,c,a\n")
  disk
}

with Env = FakeEnv { arguments: ["list.csv"] },
  Fs, Disk, FileInfo, FileControl = disk_with_lists(),
  Log = FakeLog.new(),
  Signals = FakeSignals.new(),
  Stdin = FakeStdin { input: [], stays_open: true },
  Stdout, Console = FakeStdout.new(),
  Terminal = FakeTerminal.new()

test "q quits, and the terminal is put back" {
  // If the q were lost, the program would rightly keep running.
  run_as_written()
  Stdin.after(2s, "q")
  expect main() == 0 and Terminal.mode is :normal
  expect Stdout.out.contains("Oslo")
}

test "Ctrl-C isn't a success" {
  run_as_written()
  Stdin.after(1s, "\x03")
  expect main() == 130
}

test "w writes a correction to the file that was opened" {
  run_as_written()
  Stdin.after(1s, "f4wq")
  expect main() == 0
  expect io.read_text("list.csv") == "flaw,scene,Oslo,Rome\nHair,Quay,missing,copied\n"
}

test "quitting saves nothing, and Ctrl-C doesn't wait for the warning" {
  run_as_written()
  (keys, exit_code) = each(("f4qq", 0), ("f4\x03", 130), ("f4q\x03", 130))
  before = io.read_text("list.csv")
  Stdin.after(1s, keys)
  expect main() == exit_code and io.read_text("list.csv") == before
}

test "the terminal is put back after SIGTERM" {
  run_as_written()  // If the signal were lost, the program would rightly keep running.
  Signals.after(1s, :term)
  _ = main()
  expect Terminal.mode is :normal and Signals.exit_signal == :term
}

test "it says so if there's no terminal" {
  Terminal.attached = false
  expect main() == 1 and Log.lines.any(line => line.contains("can't use the terminal"))
}

test "a list with a mistake is refused before the screen opens" {
  Env.arguments = ["typo.csv"]
  expect main() == 1 and Stdout.out.is_empty()
  expect Log.lines.any(line => line.contains(`line 2: Oslo has "coped"`))
}

test "so is one in which a print has a supposed source's name" {
  Env.arguments = ["name.csv"]
  expect main() == 1 and Stdout.out.is_empty()
  expect Log.lines.any(line => line.contains("Lost source 1"))
}

test "so is one that was saved as Latin-1" {
  malmo = concat(["Malm", [u8(0xf6)]])
  io.save("latin.csv", concat(["flaw,scene,Oslo,", malmo, "\nHair,Quay,p,c\n"]))
  Env.arguments = ["latin.csv"]
  expect main() == 1 and Stdout.out.is_empty()
  expect Log.lines.any(line => line.contains("it isn't UTF-8 text"))
}

test "it says so if the list isn't there" {
  Env.arguments = ["gone.csv"]
  expect main() == 1 and Log.lines.any(line => line.contains("no such file"))
}

test "it says so if no list is named" {
  Env.arguments = []
  expect main() == 2 and Log.lines.any(line => line.contains("FILE"))
}
