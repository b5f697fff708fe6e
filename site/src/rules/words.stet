// How the page words a count.

pub fn tiles(count: Int) -> Text { count.with_noun("tile", "tiles") }

pub fn drips(count: Int) -> Text { count.with_noun("drip", "drips") }
