// The meeting's folder. This is the only module that uses files.
import io
import json
import ./meeting { Meeting }
import ./papers { Paper }

// Creates the folder if it's new, and keeps other runs out of it until the result is dropped. Two
// runs would overwrite each other's picks.
pub fn reserve(folder: Path) -> io.Lock {
  io.make_folders(folder)
  io.lock("{folder}/", 0s)
}

pub fn load(folder: Path) -> Meeting {
  saved = io.read("{folder}/meeting.json") catch io.Error { reason: :missing, .. } {
    return Meeting.new()
  }

  json.decode_saved<Meeting>(saved)
}

pub fn save(folder: Path, circle: Meeting) { io.save("{folder}/meeting.json", json.encode(circle)) }

pub fn write_paper(folder: Path, paper: Paper, circle: Meeting) {
  io.save("{folder}/{paper.name}.txt", paper.text(circle))
}
