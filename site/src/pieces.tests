// The pieces that several files of page tests use. A link is the address that opens one, a code is
// how it's saved, and a title is how it's listed under Open.

// A3 across the pool.
pub const link_a = "/#2.8..z256e64z2752"
pub const code_a = "1.8.z256e64z2752."
pub const title_a = "Mosaic of 64 tiles"

// A4 in columns 1 to 8.
pub const link_b = "/#2.8..z1024j8z2040"
pub const code_b = "1.8.z1024j8z2040."
pub const title_b = "Mosaic of 8 tiles"

// A4 in columns 1 to 3, at speed 5. Its link is of the older kind, which people still have.
pub const link_old = "/#1.5.z1024e3z2045."
pub const code_old = "1.5.z1024e3z2045."
pub const title_old = "Mosaic of 3 tiles"

// C♯4 in columns 1 to 3.
pub const link_sharp = "/#2.8..z512e3z2557"
pub const code_sharp = "1.8.z512e3z2557."

// C4 in columns 1 to 3, a dimmer E4 of another glaze in 5 to 7, and a drip that lands on that.
pub const link_phrase = "/#2.8.5-11-1-medium.z448e3z257h3z2361"
pub const code_phrase = "1.8.z448e3z257h3z2361.5-11-1-medium"

// A3 across the pool, and a dim C4 in columns 1 to 3.
pub const link_over_a3 = "/#2.8..z256e64z128h3z2621"
