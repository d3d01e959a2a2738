// How large a file of reviews may be. The page knows too, so that it needn't send a larger one.
pub const max_rows = 5_000
pub const max_bytes = 1_000_000

pub const too_many_bytes = "That file is too large. It may have up to 1,000,000 bytes."
