// How fast fish grow.

// The weight that fish put on from this much feed. It takes 1.1 kg of feed to grow 1 kg of trout.
pub fn gain_from(feed_mg: Size) -> Size { feed_mg * 10 / 11 }
