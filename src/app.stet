// The whole program's state: the menu, or a match.
import random
import ./computer { Level }
import ./game { Side }
import ./hold { Hold }
import ./play { Play }
import ./save_file { FileKind, SaveFile }
import ./saver { Answer, Saver }

pub data Menu {
  level: Level = :normal,

  // What the file held when the menu last looked.
  file: FileKind,

  // The side that the player has chosen, while they're asked whether to replace that file.
  chosen_side: Side? = none,
}

pub data App {
  rng: random.Rng,
  menu: Menu,
  saver: Saver = Saver.new(),

  // This is none on the menu.
  play: Play? = none,
  hold: Hold = :off,

  // Which of the match's positions the player is looking back at.
  looking_at: Size? = none,
  shows_rules: Bool = false,
  is_confirming_quit: Bool = false,
}

pub fn App.new(seed: u64) -> App {
  App { rng: random.new(seed), menu: Menu { file: save_file.snapshot().kind } }
}

pub fn App.return_to_menu(edit self) {
  @play = none
  @menu.file = save_file.snapshot().kind
}

pub fn App.resume(edit self) {
  // Another copy may have saved since the menu opened.
  snapshot = save_file.snapshot()
  @menu.file = snapshot.kind
  :saved_match(history) = @menu.file else return
  @play = Play.resume(history)
  @saver.continue_from(snapshot)
}

pub fn App.start_or_ask(edit self, side: Side) {
  // It overwrites nothing but a finished match.
  claim if not (@menu.file is :missing
      or (@menu.file is :saved_match(kept) and kept.latest().contest.outcome() is not none)) {
    SaveFile.write never called and @menu.chosen_side == side and @saver.question() is not none
  }

  // Another copy may have saved since the menu opened.
  snapshot = save_file.snapshot()
  @menu.file = snapshot.kind
  @saver.start_over(snapshot)
  if @menu.file.is_worth_keeping() { @menu.chosen_side = side } else { @start(side) }
}

pub fn App.start(edit self, side: Side) {
  // The match has the side and the level that the player chose.
  claim @play is some(started)
    and started.contest().human_side == side
    and started.level() == old @menu.level

  @menu.chosen_side = none
  @play = Play.new(side, @menu.level, @rng.next())
  @save()
}

pub fn App.save(edit self) {
  edit current = @play else panic("there's no match to save")
  current.mark_save_tried()
  @saver.save(current.history)
}

// Answers "Replace the saved match?", on the menu or in a match.
pub fn App.answer(edit self, answer: Answer) {
  claim if answer is :keep { SaveFile.write never called }

  @saver.record_answer(answer)
  match answer {
    :replace => if @menu.chosen_side is some(side) { @start(side) } else { @save() }
    :keep => @menu.chosen_side = none
  }
}

pub fn App.is_mid_match(self) -> Bool {
  @play is some(current) and current.contest().outcome() is none
}
