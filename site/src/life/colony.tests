// Each father's place in a world's list, from left to right.
pub const bram = 0
pub const otto = 1
pub const kip = 2
pub const mungo = 3
pub const silas = 4
pub const wade = 5
