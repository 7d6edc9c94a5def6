// The folded model's measures, in millimeters, as the audience sees it: x runs from the marimba's
// left end to its right, depth from the wall toward the audience, and height up from the table.

pub const marimba_width = 178
pub const marimba_height = 26
pub const marimba_back = 40
pub const marimba_front = 68

pub const key_spacing = 6

// The naturals lie on the players' side of this depth, and the sharps on the audience's.
pub const row_divide = 54.5

pub const wall_height = 88

// The wall is wider than the marimba by this much at each end.
pub const wall_overhang = 6

// From here, a torch lights the players from the chest up on the table beyond the marimba.
// Any nearer, and their heads stretch much more than their bodies.
pub const torch_distance = 800
pub const torch_height = 350

// A kit has every one of these lengths this many times over.
pub const kit_scale = 2
