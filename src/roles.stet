// The roles that a member can have. A higher role includes the lower ones.
pub const guest_role = 0
pub const desk_role = 1
pub const manager_role = 2
