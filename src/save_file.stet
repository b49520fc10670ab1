// The file that holds the saved match.
import io
import ./history { History }
import ./record

pub port SaveFile {
  read() readonly within forever -> found(List<u8>) | missing | failed
  write(contents: Str) keeps within forever -> saved | failed
}

pub type Saved = found(History) | missing | unreadable

// A file that can't be read may be something else of the player's.
pub fn Saved.is_worth_keeping(self) -> Bool {
  match self {
    :found(history) => history.latest().contest.outcome() is none
    :missing => false
    :unreadable => true
  }
}

pub fn load() -> Saved {
  match SaveFile.read() {
    :found(contents) => if record.decode(contents) is some(history) {
      :found(history)
    } else {
      :unreadable
    }
    :missing => :missing
    else => :unreadable
  }
}

// The longest match takes under 10 KB. This keeps some other, huge file from filling the memory.
const max_bytes = 1_000_000

// There's no path if the player has no home folder, and didn't name a file.
pub data OnDisk { path: Path? }

pub OnDisk is SaveFile {
  fn read(self) -> SaveFile.read {
    path = @path else return :missing
    stat = (io.stat(path) catch _ { return :failed }) else return :missing

    // Reading a pipe or a terminal could wait forever.
    if stat.kind is not :file { return :failed }
    :found(io.read(path, max_bytes) catch _ { return :failed })
  }

  fn write(self, contents: Str) -> SaveFile.write {
    path = @path else return :failed

    // This replaces the whole file at once, so neither a kill nor another copy can tear it.
    io.save(path, contents) catch _ { return :failed }
    :saved
  }
}
