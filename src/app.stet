// The whole program's state: the menu, or a match.
import random
import ./computer { Level }
import ./game { Side }
import ./hold { Hold }
import ./play { Play }
import ./save_file { SaveFile, FileKind }
import ./saver { Answer, Saver }

pub data App {
  rng: random.Rng,
  level: Level = :normal,

  // What the file held when the menu last looked.
  saved: FileKind,

  // Saves the match that's being played, or is about to start.
  saver: Saver,

  // The side to start as, while the player is asked whether to replace the saved match.
  replacing_as: Side? = none,

  // This is none on the menu.
  play: Play? = none,
  hold: Hold = Hold.new(),

  // Which of the match's positions the player is looking back at.
  looking_at: Size? = none,
  shows_rules: Bool = false,
  is_confirming_quit: Bool = false,
}

pub fn App.new(seed: u64) -> App {
  App { rng: random.new(seed), saved: save_file.snapshot().kind, saver: Saver.new() }
}

pub fn App.return_to_menu(edit self) {
  @play = none
  @saved = save_file.snapshot().kind
}

pub fn App.resume(edit self) {
  // Another copy may have saved since the menu opened.
  file = save_file.snapshot()
  @saved = file.kind
  :saved_match(history) = @saved else return
  @play = Play.resume(history)
  @saver.continue_from(file)
}

pub fn App.start_or_ask(edit self, side: Side) {
  // It overwrites nothing but a finished match.
  claim if not (@saved is :missing
      or (@saved is :saved_match(kept) and kept.latest().contest.outcome() is not none)) {
    SaveFile.write never called and @replacing_as == side and @saver.question() is not none
  }

  // Another copy may have saved since the menu opened.
  file = save_file.snapshot()
  @saved = file.kind
  @saver.start_over(file)
  if @saved.is_worth_keeping() { @replacing_as = side } else { @start(side) }
}

pub fn App.start(edit self, side: Side) {
  // The match has the side and the level that the player chose.
  claim @play is some(started)
    and started.contest().human_side == side
    and started.level() == old @level

  @replacing_as = none
  @play = Play.new(side, @level, @rng.next())
  @save()
}

pub fn App.save(edit self) {
  edit current = @play else panic("there's no match to save")
  current.mark_save_tried()
  @saver.save(current.history)

  // More keys may have come meanwhile.
  @hold.restart()
}

// Answers "Replace the saved match?", on the menu or in a match.
pub fn App.answer(edit self, answer: Answer) {
  claim if answer is :keep { SaveFile.write never called }

  @saver.record_answer(answer)
  match answer {
    :replace => if @replacing_as is some(side) { @start(side) } else { @save() }
    :keep => @replacing_as = none
  }
}

pub fn App.is_mid_match(self) -> Bool {
  @play is some(current) and current.contest().outcome() is none
}
