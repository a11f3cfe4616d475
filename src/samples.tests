// Wirings that several tests share.

// The racks a and b, under the top switches t and u.
pub const two_racks: Str = embed "../examples/small.wiring"

// The racks a1, a2, b1 and b2, in two pods under two planes.
pub const pods: Str = embed "../examples/pods.wiring"

// The racks a and b under the top switches t and u, joined by these cables.
pub fn two_racks_with(cables: Str) -> Text { "level 0 a b\nlevel 1 t u\n{cables}" }
