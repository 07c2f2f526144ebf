// The switches for the clock and the brush. The rules know nothing of them, and none is saved.

pub var is_paused = false
pub var is_hurried = false
pub var is_writing_over = false

pub fn toggle_pause() { @is_paused = not @is_paused }

pub fn toggle_hurry() { @is_hurried = not @is_hurried }

pub fn toggle_write_over() { @is_writing_over = not @is_writing_over }

pub fn reset_pace() {
  @is_paused = false
  @is_hurried = false
}

pub fn reset_write_over() { @is_writing_over = false }
