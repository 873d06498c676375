// The message that's shown until the next key, and the warnings that hold a key up.

pub const has_a_note = "This bookmark has a note. Press that key again to remove both."
pub const notes_are_unsaved = "Notes aren't saved. Press v and q to print them, or q to lose them."

// What a key was refused for, since it would lose a note. A removal goes by the bookmark's
// position, since a click can select another bookmark between two keys.
pub type Warning = removing(position: Size) | leaving

table message(warning: Warning) -> Str {
  :removing(_) => has_a_note
  :leaving     => notes_are_unsaved
}

// `warning` is this key's, and `last_warning` that of the key before.
pub type Notice {
  pub readonly text: Text = "",
  pub readonly warning: Warning? = none,
  pub readonly last_warning: Warning? = none,
}

pub fn Notice.new(take text: Text = "") -> Notice { Notice { text } }

// Call this before each key is handled.
pub fn Notice.begin_key(edit self) {
  claim @last_warning == old @warning and @warning is none

  @text.clear()
  @last_warning = @warning.take()
}

pub fn Notice.say(edit self, take text: Text) { @text = text }

// Returns true if the last key gave this warning, so that this one may go ahead. Otherwise it gives
// the warning.
pub fn Notice.confirm(edit self, warning: Warning) -> Bool {
  if @last_warning == warning { return true }
  (@text, @warning) = (message(warning), warning)
  false
}
