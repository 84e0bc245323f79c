// What the rig reports. Each range is part of a type, so it's checked once, where it's read.

// A task's id, such as a kernel's thread id.
pub type TaskId = u32 where it >= 1

pub type TaskName = Text where 1 <= it.size <= 64 and is_printable(it)

// Whether text from one client is safe to show on another's screen.
pub fn is_printable(text: Str) -> Bool { text.char_list().all(c => not c.is_unsafe_to_print()) }
