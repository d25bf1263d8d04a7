// Drives the real main on a simulated machine, in the folder may. Use it inside scenarios.run.
import json
import tasks
import extra/tui
import server/scenarios { HostProcess, becomes_true, read_file, start_command, write_file }
import ./meeting { Meeting }

pub type Window { pub program: HostProcess }

// Starts the program, and waits for its first screen.
pub fn Window.new() -> Window {
  window = Window { program: start_command("may", has_terminal: true) }
  window.press_until("", "Members")
  window
}

// Saves this meeting, and starts the program on it.
pub fn Window.on_meeting(circle: Meeting) -> Window {
  write_file("may/meeting.json", json.encode(circle))
  Window()
}

pub fn Window.screen(self) -> Text {
  var pane = tui.Pane.new(80, 24, 0)
  _ = pane.push(@program.terminal_output().bytes)
  pane.frame(0).text()
}

// Types the keys, and gives the program time to handle them all.
pub fn Window.press(self, keys: Str) {
  @program.type_text(keys)
  _ = tasks.sleep(1s)
}

// Types the keys, and waits only until the screen shows the text.
pub fn Window.press_until(self, keys: Str, expected: Str) {
  @program.type_text(keys)
  expect becomes_true(5s, () => @screen().contains(expected))
}

pub fn Window.kill_and_restart(edit self) {
  @program.signal(:kill)
  _ = @program.wait_for_exit(1s)
  self = Window()
}

// Returns the exit code.
pub fn Window.quit(self) -> Int? {
  @program.type_text("q")
  @program.wait_for_exit(1s)
}

pub fn saved_in(folder: Str) -> Meeting {
  json.decode_saved<Meeting>(read_file("{folder}/meeting.json") else panic("it's saved"))
}
