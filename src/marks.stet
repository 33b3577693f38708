// The parts of a line that the instrument has marked, which measuring can leave out.

// The samples in `from..to` of every line.
pub data Mark { from: Size, to: Size }
