// The sizes of window that can be tried, and the ones that someone uses.
import ./geometry { Extent }

pub const max_screens = 6

pub const narrowest = 320
pub const widest = 5120
pub const shortest = 240
pub const tallest = 2880

pub type Width = Int where narrowest <= it <= widest
pub type Height = Int where shortest <= it <= tallest

pub data Screen { name: Text, width: Width, height: Height }

pub fn Screen.size(self) -> Extent { Extent { width: @width, height: @height } }
