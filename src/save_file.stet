// The file that holds the saved match.
import io
import ./history { History }
import ./record

// If a file's bytes can't be had, its Stat is all that tells whether it has changed.
pub type Contents = bytes(List<u8>) | missing | unread(io.Stat?)

pub port SaveFile {
  name() readonly -> Text
  read() readonly within forever -> Contents
  write(contents: Str) keeps within forever -> saved | failed
}

pub type Saved = found(History) | missing | unreadable

// A file that can't be read may be something else of the player's.
pub fn Saved.is_worth_keeping(self) -> Bool {
  match self {
    :found(history) => history.latest().contest.outcome() is none
    :missing => false
    :unreadable => true
  }
}

pub spec fn is_missing_or_finished(contents: Contents) -> Bool {
  :bytes(bytes) = contents else return contents is :missing
  record.decode(bytes) is some(kept) and kept.latest().contest.outcome() is not none
}

// What the file held, and what that turned out to be.
pub type Found { pub readonly contents: Contents, pub readonly saved: Saved }
  claim @saved.is_worth_keeping() != is_missing_or_finished(@contents)

pub fn Found.new(take contents: Contents) -> Found {
  saved: Saved = match contents {
    :bytes(bytes) => if record.decode(bytes) is some(history) {
      :found(history)
    } else {
      :unreadable
    }
    :missing => :missing
    :unread(_) => :unreadable
  }

  Found { contents, saved }
}

pub fn read() -> Contents {
  if SaveFile.read() is :ok(contents) { contents } else { :unread(none) }
}

pub fn load() -> Found { Found.new(read()) }

// The longest match takes under 10 KB. This keeps some other, huge file from filling the memory.
const max_bytes = 1_000_000

// There's no path if the player has no home folder, and didn't name a file.
pub data OnDisk { path: Path? }

pub OnDisk is SaveFile {
  fn name(self) -> Text { @path?.display() else "" }

  fn read(self) -> SaveFile.read {
    path = @path else return :ok(:missing)
    stat = (io.stat(path) catch _ { return :ok(:unread(none)) }) else return :ok(:missing)

    // Reading a pipe or a terminal could wait forever.
    if stat.kind is not :file { return :ok(:unread(stat)) }
    :ok(:bytes(io.read(path, max_bytes) catch _ { return :ok(:unread(stat)) }))
  }

  fn write(self, contents: Str) -> SaveFile.write {
    path = @path else return :failed

    // This replaces the whole file at once, so neither a kill nor another copy can tear it.
    io.save(path, contents) catch _ { return :failed }
    :saved
  }
}
