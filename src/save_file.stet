// The file that holds the saved match.
import io
import ./history { History }
import ./record

// What the disk gave back.
pub type Contents =
  | bytes(List<u8>)
  | missing
  | no_bytes(io.Stat?)  // Its Stat is then all that tells whether the file has changed.

pub port SaveFile {
  name() readonly -> Text
  read() readonly within forever -> Contents
  write(contents: Str) keeps within forever -> written | failed
}

// What those contents are to the player.
pub type FileKind = saved_match(History) | missing | unreadable

// A file that can't be read may be something else of the player's.
pub fn FileKind.is_worth_keeping(self) -> Bool {
  match self {
    :saved_match(history) => history.latest().contest.outcome() is none
    :missing => false
    :unreadable => true
  }
}

pub spec fn is_missing_or_finished(contents: Contents) -> Bool {
  :bytes(bytes) = contents else return contents is :missing
  record.decode(bytes) is some(kept) and kept.latest().contest.outcome() is not none
}

// The file as it was when it was read.
pub type Snapshot { pub readonly contents: Contents, pub readonly kind: FileKind }
  claim @kind.is_worth_keeping() != is_missing_or_finished(@contents)

pub fn Snapshot.new(take contents: Contents) -> Snapshot {
  kind: FileKind = match contents {
    :bytes(bytes) => if record.decode(bytes) is some(history) {
      :saved_match(history)
    } else {
      :unreadable
    }
    :missing => :missing
    :no_bytes(_) => :unreadable
  }

  Snapshot { contents, kind }
}

pub fn read() -> Contents {
  if SaveFile.read() is :ok(contents) { contents } else { :no_bytes(none) }
}

pub fn snapshot() -> Snapshot { Snapshot.new(read()) }

// The longest match takes under 10 KB. This keeps some other, huge file from filling the memory.
const max_bytes = 1_000_000

// There's no path if the player has no home folder, and didn't name a file.
pub data OnDisk { path: Path? }

pub OnDisk is SaveFile {
  fn name(self) -> Text { @path?.display() else "" }

  fn read(self) -> SaveFile.read {
    path = @path else return :ok(:missing)
    stat = (io.stat(path) catch _ { return :ok(:no_bytes(none)) }) else return :ok(:missing)

    // Reading a pipe or a terminal could wait forever.
    if stat.kind is not :file { return :ok(:no_bytes(stat)) }
    :ok(:bytes(io.read(path, max_bytes) catch _ { return :ok(:no_bytes(stat)) }))
  }

  fn write(self, contents: Str) -> SaveFile.write {
    path = @path else return :failed

    // This replaces the whole file at once, so neither a kill nor another copy can tear it.
    io.save(path, contents) catch _ { return :failed }
    :written
  }
}
