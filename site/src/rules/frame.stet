// All that laying out a part of a workspace depends on, apart from the part itself.
import ./geometry { Area, Direction, Extent }
import ./reading { TextSize }
import ./tree { Id }
import ./workspace { Workspace, survivors }

// `area` is the part's own. The rest is the same all over a preview: the panes that show there, in
// the folding order, and the size of its text and its direction.
pub data Frame { area: Area, shown: [Id], text_size: TextSize, direction: Direction }

// The frame of a part further in.
pub fn Frame.within(self, area: Area) -> Frame {
  claim result.area == area and result.shown == @shown
  claim result.text_size == @text_size and result.direction == @direction

  Frame { ..self, area }
}

// The frame of a whole workspace.
pub spec fn frame_for(
  space: Workspace,
  window: Extent,
  direction: Direction,
  text_size: TextSize,
) -> Frame {
  shown = survivors(space.root, space.fold_order, window)
  Frame { area: window.area(), shown, text_size, direction }
}
