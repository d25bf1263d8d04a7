// tally FOLDER
//
// The secretary's table for a haiku meeting. The meeting is saved in FOLDER as it changes, and if
// FOLDER already has one, it carries on from there.
import cli
import io
import json
import screen_io { ScreenIo }
import terminal
import extra/term_ui as ui
import ./app { App }
import ./meeting { Meeting, Refusal }
import ./papers { Paper }
import ./storage { Folder }
import ./view

// Once the folder is opened, nothing is written by a path, which may have come to name another
// run's folder. And no other folder is opened.
claim never uses files except [storage.reserve, io.Folder.save, files.read]
claim before storage.reserve(_) { not storage.reserve called }

// Tallies a haiku meeting's picks and orders its discussion. FOLDER keeps one meeting.
data Options { folder: cli.File }

Options is cli.Cli { folder as "FOLDER" }

// How long the program has to finish after a signal such as SIGTERM.
const time_to_stop = 5s
const retry_interval = 2s

// With the mouse off, a poem can be selected and copied as usual. A paste is never split, since its
// first part would be taken for a whole message.
const screen_options = ui.Options { uses_mouse: false, max_paste_bytes: Size.largest() }

// Why the program couldn't start, or couldn't end cleanly.
type RunFailure { message: LogLine }

// `saved` is what the folder holds. That isn't known after a save has failed.
type State { app: App, saved: Meeting? }

fn save_changes(folder: Folder, edit state: State) {
  claim identical(state.app, old state.app)
  claim if succeeds { state.saved == some(state.app.circle) }
  claim if state.saved is some(saved) {
    if storage.save called {
      last storage.save(_, written) returned _ and written == saved
    } else {
      old state.saved == some(saved)
    }
  }

  if state.saved == some(state.app.circle) { return }
  state.saved = none
  storage.save(folder, state.app.circle)
  state.saved = state.app.circle
}

// A full disk doesn't stop the meeting. The screen says so until a later try succeeds.
fn autosave(folder: Folder, edit state: State) {
  // Afterward the meeting is saved, or else the screen has a problem to show.
  claim state.saved == some(state.app.circle) or state.app.save_problem is not none
  claim identical(state.app.circle, old state.app.circle)

  // The timer always runs, since a save can fail in the last pass before the view waits for a key.
  is_retry_due = ui.every("retry", retry_interval)
  if state.app.save_problem is not none and not is_retry_due { return }
  state.app.save_problem = none
  save_changes(folder, edit state) catch e { state.app.save_problem = "{e.unquoted()}" }
}

fn write_requested_paper(folder: Folder, edit state: App) {
  paper = state.paper_to_write.take() else return
  state.notice = :news("Wrote {paper.name}.txt in the meeting's folder.")
  storage.write_paper(folder, paper, state.circle) catch e {
    state.notice = :problem(match e {
      Refusal(refusal) => refusal.message
      io.Error(problem) => "Can't write {problem.unquoted()}"
    })
  }

  // Even a write that failed may have replaced the file.
  state.note_file(paper, storage.read_paper(folder, paper))
}

// Takes over the terminal, runs the view until it ends, and then puts the terminal back.
fn run_on_screen(folder: Folder, edit state: State) -> ui.Ending {
  (ending, received) = terminal.full_screen(time_to_stop, screen => with ScreenIo = screen.io() {
    ui.run(edit state, screen_options, (edit draft, edit provider) => with ui.View = edit provider {
      // This comes first, so that a change is on the disk before it's on the screen.
      autosave(folder, edit draft)
      write_requested_paper(folder, edit draft.app)
      view.show(edit draft.app)
    })
  })

  // If a signal stopped the program, it exits by that signal once main has returned.
  if received is some(signal) { Signals.exit_with_signal(signal) }
  ending
}

// This is the last chance to keep what the secretary has entered.
fn save_or_print(folder: Folder, edit state: State) {
  // With no meeting.json, the next run would open a new meeting, so in effect that's what the
  // folder holds. Any other meeting is then written again, and one that's still like new needs no
  // file. If the folder can't be looked at, what it holds isn't known, so a save is tried.
  {
    if not storage.has_meeting(folder) { state.saved = Meeting.new() }
  } catch _ {
    state.saved = none
  }

  save_changes(folder, edit state) catch e {
    Console.print(json.encode(state.app.circle))
    fail RunFailure { message: "can't save meeting.json, so it's printed above: {e}" }
  }
}

fn run(path: Path) -> ui.Ending {
  // Nothing is written over a meeting that couldn't be read, or that's open in another window.
  claim before run_on_screen(_, _) { storage.reserve returned _ and storage.load returned _ }
  claim before save_changes(_, _) { storage.reserve returned _ and storage.load returned _ }

  // The screen starts with the meeting that was read.
  claim before run_on_screen(_, start) {
    any storage.load(_) returned loaded { identical(start.app.circle, loaded) }
  }

  // However the screen ends, there's a last try at saving.
  claim after run_on_screen(_, _) returned _ { save_changes called }
  claim after run_on_screen(_, _) failed _ { save_changes called }

  folder = storage.reserve(path) catch e {
    if e.reason is :busy {
      fail RunFailure { message: "that meeting is open in another window" }
    }

    fail RunFailure { message: "can't use the folder: {e}" }
  }

  circle = storage.load(folder) catch e {
    fail RunFailure { message: "can't read meeting.json: {e}" }
  }

  var state = State { app: App.new(circle), saved: circle }
  for paper in Paper.all {
    state.app.note_file(paper, storage.read_paper(folder, paper))
  }

  ending = run_on_screen(folder, edit state) catch e {
    save_or_print(folder, edit state)
    fail RunFailure { message: "can't use the terminal: {e}" }
  }

  save_or_print(folder, edit state)
  ending
}

fn main() -> u8 {
  options = cli.read<Options>("tally") catch e { return cli.report(e) }
  ending = run(options.folder.path()) catch e { return io.report(1, "tally: {e.message}") }
  match ending {
    :quit => 0
    :interrupted => 130  // as a shell reports Ctrl-C
  }
}
