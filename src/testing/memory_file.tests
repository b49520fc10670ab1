// A save file in memory, for tests.
import ../save_file { SaveFile }

pub data MemoryFile { contents: Text? = none, is_writable: Bool = true, writes: Int = 0 }

pub MemoryFile is SaveFile {
  fn name(self) -> Text { "match" }

  fn read(self) -> SaveFile.read {
    if @contents is some(text) { :ok(:bytes(text.bytes)) } else { :ok(:missing) }
  }

  fn write(edit self, contents: Str) -> SaveFile.write {
    @writes += 1
    if not @is_writable { return :failed }
    @contents = contents
    :written
  }
}

// With this file, q asks first.
pub const unwritable = MemoryFile { is_writable: false }
