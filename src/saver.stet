// Saves one match, without replacing anything else that the player would miss.
import io
import ./history { History }
import ./record
import ./save_file { Contents, Snapshot, SaveFile, is_missing_or_finished }

pub type Answer = replace | keep

pub type Saver {
  // What this match last saved or was continued from, and any later save that failed but may have
  // reached the file all the same.
  own: List<Contents> = [],

  // What was last found in the file instead, and what the player has said about just that.
  other: Snapshot? = none,
  answer: Answer? = none,
}
  // Only the player agrees to replace a file, and that never carries over to a different one.
  claim every method except [settle] {
    if @answer == :replace {
      old @answer == :replace and @other?.contents == (old @other)?.contents
    }
  }

pub fn Saver.new() -> Saver { Saver {} }

// For a new match, which has no right to what's in the file.
pub fn Saver.starting_over(take file: Snapshot) -> Saver { Saver { other: file } }

pub fn Saver.continuing(file: Snapshot) -> Saver { Saver { own: [file.contents] } }

// The file that the player has to be asked about.
pub fn Saver.question(self) -> read Snapshot? {
  if @other is some(other) and other.kind.is_worth_keeping() and @answer is none {
    other
  } else {
    none
  }
}

pub fn Saver.settle(edit self, answer: Answer) {
  claim @answer == answer

  asked = @other else panic("nothing was asked")
  @answer = answer

  // Another copy may have saved behind the question. Asking again would only help if the question
  // would now read differently, and the next save does that.
  contents = save_file.read()
  if contents == asked.contents { return }
  file = Snapshot.new(contents)
  if (asked.kind, file.kind) is (:saved_match(_), :saved_match(_)) | (:unreadable, :unreadable) {
    @other = file
  }
}

// Returns whether the match was saved.
pub fn Saver.save(edit self, history: History) -> Bool {
  // Another unfinished match, or a file that can't be read, is only replaced if the player agreed.
  claim before SaveFile.write(_) {
    last save_file.read returned contents
      and (is_missing_or_finished(contents)
        or (old @own).has(contents)
        or (old @answer == :replace and (old @other)?.contents == contents))
  }

  claim result == (SaveFile.write returned :written)

  contents = save_file.read()
  if not @check(contents) { return false }

  encoded = record.encode(history)
  if SaveFile.write(encoded) is not :written {
    // A save can fail after it has replaced the file, as when the folder's sync does.
    if save_file.read() != contents { @own.push(:bytes(copy encoded.bytes)) }
    return false
  }

  @own = [:bytes(copy encoded.bytes)]

  // A device such as /dev/null is still there after a save, and so is the answer about it.
  if contents is not :no_bytes(some(_)) { (@other, @answer) = (none, none) }
  true
}

// Takes note of what the file holds now, and returns whether a save may replace that.
fn Saver.check(edit self, contents: Contents) -> Bool {
  // A match never asks about its own saves, or holds back from replacing them.
  claim if (old @own).has(contents) { result and @question() is none }

  if @own.has(contents) {
    self = Saver { own: [contents] }
    return true
  }

  if contents is :missing { return true }
  if @other?.contents != contents {
    if contents is :no_bytes(stat) and @could_be_own(stat) { return false }
    (@other, @answer) = (Snapshot.new(contents), none)
  }

  @answer == :replace or (@other is some(other) and not other.kind.is_worth_keeping())
}

// A failing disk may not give back this match's own save. That's no reason to ask about it.
fn Saver.could_be_own(self, stat: io.Stat?) -> Bool {
  @own.any(own => match stat {
    some(file) => file.kind is :file and own is :bytes(bytes) and bytes.size == file.size
    none => true
  })
}
