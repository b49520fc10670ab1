// The file that holds the saved match.
import io

pub port SaveFile {
  write(contents: Str) keeps within forever -> saved | failed
}

// There's no path if the player has no home folder, and didn't name a file.
pub data OnDisk { path: Path? }

pub OnDisk is SaveFile {
  fn write(self, contents: Str) -> SaveFile.write {
    path = @path else return :failed

    // This replaces the whole file at once, so neither a kill nor another copy can tear it.
    io.save(path, contents) catch _ { return :failed }
    :saved
  }
}
