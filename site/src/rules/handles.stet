// How far a divider's handle may reach over the panes beside it, and how far it's dragged.
import ./arrangement { PlacedPane }
import ./dragging { follows }
import ./geometry { Area, Axis }
import ./line { Divider }

// `before` is to the left or upward, in both directions, and both are in the window's pixels.
pub data Reach { before: Int, after: Int }

// A handle takes at most a quarter of any pane, so it covers no other divider and no pane's middle.
pub fn reach_of(divider: Divider, panes: [PlacedPane]) -> Reach {
  Divider { axis, area, .. } = divider
  along: Axis = if axis == :across { :down } else { :across }
  beside = panes
    .map(it => it.area)
    .filter(it => 0 <= it.start(along) - area.start(along) < area.length(along))

  before = beside.filter(it => it.start(axis) + it.length(axis) == area.start(axis))
  after = beside.filter(it => it.start(axis) == area.start(axis) + area.length(axis))
  Reach { before: least_length(before, axis) / 4, after: least_length(after, axis) / 4 }
}

fn least_length(areas: [Area], axis: Axis) -> Int {
  areas.map(it => it.length(axis)).min() else panic("a divider has a pane on each side")
}

// The drag that takes a divider's left or top edge to `place`, if its limits let it go that far.
pub fn distance_to(divider: Divider, place: Int) -> Int {
  claim every now: Divider {
    if follows(divider, now, result) and -divider.back <= result <= divider.forward {
      now.area.start(divider.axis) == place
    }
  }

  onward(divider) * (place - divider.area.start(divider.axis))
}

// Is 1 if a divider's forward is to the right or down, and -1 if it's to the left.
pub fn onward(divider: Divider) -> Int {
  if divider.axis == :across and divider.direction == :rtl { -1 } else { 1 }
}
