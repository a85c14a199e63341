// What the page knows. Views read it from here, and change it only through these functions.
import ./rules/examples
import ./rules/geometry { Extent }

pub var workspace = examples.side_by_side()

// The size of window that's being tried.
pub var window = Extent { width: 1366, height: 768 }
