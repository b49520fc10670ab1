// Screens for tests to start from. They all have the seed 3.
import ./memory_file { MemoryFile }
import ./screen { Screen }

pub type Place =
  | menu
  | saved_match
  | replacing
  | rules
  | shoal
  | fish_picked
  | hunter
  | preview
  | computer_moving
  | looking_back
  | first_game_over
  | match_over

pub fn screen_at(place: Place) -> Screen {
  match place {
    :menu => Screen.after([])
    :saved_match => Screen.after(["f"]).reopened()
    :replacing => Screen.after(["f"], MemoryFile { contents: "hello" })
    :rules => Screen.after(["f?"])
    :shoal => Screen.after(["f"])
    :fish_picked => Screen.after(["fa"])
    :hunter => Screen.after(["s"])
    :preview => Screen.after(["s", "l"])
    :computer_moving => {
      var seen = Screen.after([])
      seen.press("f ", until: :handled)
      seen
    }
    :looking_back => Screen.after(["f", " ", "v"])
    :first_game_over => first_scores("1f")
    :match_over => {
      var seen = first_scores("1f")
      seen.press("s", until: :replied)
      seen.idle_to_scores()
      seen.expect_to_say(["Press n for a new one"])
      seen
    }
  }
}

// Starts a match with these keys, and does nothing for the whole of its first game.
pub fn first_scores(menu_keys: Str, file: MemoryFile = MemoryFile {}) -> Screen {
  var seen = Screen.after([menu_keys], file)
  seen.idle_to_scores()
  seen.expect_to_say(["Press s to swap sides.", "Next game"])
  seen
}
