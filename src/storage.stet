// The meeting's folder. This is the only module that uses files.
import io
import json
import ./meeting { Meeting }
import ./papers { Paper, PaperFile }

// Creates the folder if it's new, and keeps other runs out of it until the result is dropped. Two
// runs would overwrite each other's picks.
pub fn reserve(folder: Path) -> io.Lock {
  claim if succeeds {
    any io.lock(_, _, is_shared) returned _ { not is_shared }
  }

  io.make_folders(folder)
  io.lock("{folder}/", 0s)
}

pub fn load(folder: Path) -> Meeting {
  // A file that's there but can't be read, or is damaged, isn't taken for a new meeting, and then
  // written over.
  claim if succeeds {
    io.read failed io.Error { reason: :missing, .. } or any io.read(_) returned contents {
      any json.decode_saved<Meeting>(source) returned circle {
        source == contents[..] and identical(circle, result)
      }
    }
  }

  claim never uses files except [files.read]

  saved = io.read("{folder}/meeting.json") catch io.Error { reason: :missing, .. } {
    return Meeting.new()
  }

  json.decode_saved<Meeting>(saved)
}

pub fn save(folder: Path, circle: Meeting) {
  claim if succeeds {
    any io.save(_, contents, is_durable) returned _ { is_durable and json.spells(contents, circle) }
  }

  io.save("{folder}/meeting.json", json.encode(circle))
}

pub fn write_paper(folder: Path, paper: Paper, circle: Meeting) {
  io.save("{folder}/{paper.name}.txt", paper.text(circle))
}

// A paper that can't be read doesn't stop the meeting.
pub fn read_paper(folder: Path, paper: Paper) -> PaperFile {
  claim never uses files except [files.read]

  contents = io.read("{folder}/{paper.name}.txt") catch e {
    return if e.reason is :missing { :missing } else { :unreadable }
  }

  :holding(Frozen.of(contents))
}
