// Saves the match, without replacing anything else that the player would miss.
import ./history { History }
import ./record
import ./save_file { Contents, SaveFile, Snapshot, is_missing_or_finished }

pub type Answer = replace | keep

// Something in the file that isn't this match's own, and what the player has said about just that.
type OtherFile { snapshot: Snapshot, answer: Answer? = none }

pub type Saver {
  // What this match last saved or was continued from, and any later save that failed but may have
  // reached the file all the same.
  own: List<Contents> = [],

  // What was last found in the file instead.
  other: OtherFile? = none,

  // Whether the last save failed, or was held back.
  pub readonly is_unsaved: Bool = false,
  pub readonly saves_tried: Int = 0,
}
  // Only the player agrees to replace a file, and that never carries over to a different one.
  claim every method except [record_answer] {
    @agreed_to_replace() is none or @agreed_to_replace() == old @agreed_to_replace()
  }

spec fn Saver.agreed_to_replace(self) -> Contents? {
  if @other is some(other) and other.answer == :replace { other.snapshot.contents } else { none }
}

pub fn Saver.new() -> Saver { Saver {} }

// A new match has no right to what's in the file.
pub fn Saver.start_over(edit self, take snapshot: Snapshot) {
  (@own, @other) = ([], OtherFile { snapshot })
}

pub fn Saver.continue_from(edit self, snapshot: Snapshot) {
  (@own, @other) = ([snapshot.contents], none)
  @is_unsaved = false
}

// The file that the player has to be asked about.
pub fn Saver.question(self) -> read Snapshot? {
  if @other is some(other) and other.snapshot.kind.is_worth_keeping() and other.answer is none {
    other.snapshot
  } else {
    none
  }
}

pub fn Saver.record_answer(edit self, answer: Answer) {
  claim @other is some(answered) and answered.answer == answer

  edit asked = @other else panic("nothing was asked")
  asked.answer = answer

  // Another copy may have saved behind the question. Asking again would only help if the question
  // would now read differently, and the next save does that.
  contents = save_file.read()
  if contents == asked.snapshot.contents { return }
  now = Snapshot.new(contents)
  match (asked.snapshot.kind, now.kind) {
    (:saved_match(_), :saved_match(_)) | (:unreadable, :unreadable) => asked.snapshot = now
    else => {}
  }
}

pub fn Saver.save(edit self, history: History) {
  // Another unfinished match, or a file that can't be read, is only replaced if the player agreed.
  claim before SaveFile.write(_) {
    last save_file.read returned contents
      and (is_missing_or_finished(contents)
        or (old @own).has(contents)
        or old @agreed_to_replace() == contents)
  }

  claim @is_unsaved != (SaveFile.write returned :written)

  @saves_tried += 1
  contents = save_file.read()
  @take_note_of(contents)
  @is_unsaved = true
  if @may_replace(contents) { @write_over(contents, history) }
}

// Brings `own` and `other` up to date with what's in the file now.
fn Saver.take_note_of(edit self, contents: Contents) {
  // A match never asks about its own saves, or holds back from replacing them.
  claim if (old @own).has(contents) { @may_replace(contents) and @question() is none }

  if @own.has(contents) {
    (@own, @other) = ([contents], none)
  } else if contents is not :missing
      and @other?.snapshot.contents != contents
      and not @could_be_own(contents) {
    @other = OtherFile { snapshot: Snapshot.new(contents) }
  }
}

// A failing disk may not give back this match's own save. That's no reason to ask about it.
fn Saver.could_be_own(self, contents: Contents) -> Bool {
  :no_bytes(stat) = contents else return false
  @own.any(own => match stat {
    some(file) => file.kind is :file and own is :bytes(bytes) and bytes.size == file.size
    none => true
  })
}

fn Saver.may_replace(self, contents: Contents) -> Bool {
  if contents is :missing or @own.has(contents) { return true }
  @other is some(other)
    and other.snapshot.contents == contents
    and (other.answer == :replace or not other.snapshot.kind.is_worth_keeping())
}

fn Saver.write_over(edit self, replaced: Contents, history: History) {
  encoded = record.encode(history)
  if SaveFile.write(encoded) is :written {
    @own = [:bytes(copy encoded.bytes)]
    @is_unsaved = false

    // A device such as /dev/null is still there after a save, and so is the answer about it.
    if replaced is not :no_bytes(some(_)) { @other = none }
  } else if save_file.read() != replaced {
    // A save can fail after it has replaced the file, as when the folder's sync does.
    @own.push(:bytes(copy encoded.bytes))
  }
}
