// How a file is stored, and how the old module and the new planner both say what to read of it.

pub type Natural = Int where it >= 0, "can't be negative"
pub type Positive = Int where it >= 1, "has to be at least 1"

// Slices are numbered from 0. Each has slice_size bytes, except that the final one may be short.
pub data Layout { file_size: Natural, slice_size: Positive }

// One piece from each of slice_count slices in a row, all at the same offset and of the same
// length. Runs keep an answer small, even if it has billions of pieces.
pub data Run { first_slice: Natural, slice_count: Positive = 1, offset: Natural, length: Positive }

pub type Answer = served(List<Run>) | refused
