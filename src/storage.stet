// The meeting's folder. This is the only module that uses files.
import file_details
import io
import json
import system
import ./meeting { Meeting }
import ./papers { Paper, PaperFile }

// The folder that this run has opened and locked. It stays the same folder if it's moved, whatever
// then takes its path.
pub type Folder { opened: io.Folder, _lock: io.Lock }

// Creates the folder if it's new, and keeps other runs out of it until the result is dropped. Two
// runs would overwrite each other's picks.
pub fn reserve(path: Path) -> Folder {
  claim if succeeds {
    any io.Folder.lock(_, _, is_shared) returned _ { not is_shared }
  }

  opened = io.Folder.open_or_create(path)
  lock = opened.lock(0s)
  Folder { opened, _lock: lock }
}

// Returns the name of the file that holds the meeting. An io.Folder follows no link by itself, and
// refuses a name that would lead out of it.
fn meeting_file(folder: Folder) -> Text {
  name = "meeting.json"
  if folder.opened.stat(name)?.kind != some(:link) { return name }
  system.decode_file_name(file_details.link_target_in(folder.opened, name)).trim_prefix("./")
}

pub fn load(folder: Folder) -> Meeting {
  // A file that's there but can't be read, or is damaged, isn't taken for a new meeting, and then
  // written over.
  claim if succeeds {
    io.Folder.read failed io.Error { reason: :missing, .. }
      or any io.Folder.read(_, _) returned contents {
        any json.decode_saved<Meeting>(source) returned circle {
          source == contents[..] and identical(circle, result)
        }
      }
  }

  claim never uses files except [files.read]

  name = meeting_file(folder)
  saved = folder.opened.read(name) catch io.Error { reason: :missing, .. } { return Meeting.new() }

  json.decode_saved<Meeting>(saved)
}

pub fn has_meeting(folder: Folder) -> Bool { folder.opened.exists(meeting_file(folder)) }

pub fn save(folder: Folder, circle: Meeting) {
  claim if succeeds {
    any io.Folder.save(_, _, contents, _, is_durable) returned _ {
      is_durable and json.spells(contents, circle)
    }
  }

  folder.opened.save(meeting_file(folder), json.encode(circle))
}

pub fn write_paper(folder: Folder, paper: Paper, circle: Meeting) {
  folder.opened.save("{paper.name}.txt", paper.text(circle))
}

// A paper that can't be read doesn't stop the meeting.
pub fn read_paper(folder: Folder, paper: Paper) -> PaperFile {
  claim never uses files except [files.read]

  contents = folder.opened.read("{paper.name}.txt") catch e {
    return if e.reason is :missing { :missing } else { :unreadable }
  }

  :holding(Frozen.of(contents))
}
