// The dialogs that the sun waits for. Several can be open, since the copybook opens over another.

// `reading` is the diary or the instructions.
pub type Dialog = reading | copybook | ending_day

var open = Set<Dialog>()

pub live is_empty = @open.size == 0

pub fn has(dialog: Dialog) -> Bool { @open.has(dialog) }

pub fn add(dialog: Dialog) { @open.add(dialog) }

pub fn remove(dialog: Dialog) { _ = @open.swap_remove(dialog) }
