// Turning by this much each time spreads points evenly round a center, like a sunflower's seeds.
pub const golden_angle: F32 = 2.4
