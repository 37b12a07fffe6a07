// The codes that a command may exit with, besides 0. README.md says when each is given.
pub const out_of_range: u8 = 1
pub const malformed: u8 = 2
pub const unreadable: u8 = 2
pub const unexplained: u8 = 3
pub const bad_log: u8 = 4
