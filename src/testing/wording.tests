// Words that tests look for on the screen.

pub const question = "Replace the saved match?"
pub const warning = "This file may not be a saved match."
pub const moving = "The computer is moving…"

pub fn expect_to_say(text: Str, phrases: [Str]) {
  for phrase in phrases { expect text.contains(phrase) }
}

pub fn expect_saved_unasked(text: Str) {
  expect not text.contains(question) and not text.contains("Not saved")
}
