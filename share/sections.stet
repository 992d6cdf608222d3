// Dividing a kolam among its families.

// Beyond this, their colors would be too hard to tell apart.
pub const most_families = 12
