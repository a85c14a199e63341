import random
import ./editing
import ./examples
import ./layout { lay_out }
import ./sketches { directed_scenes, groups_of, nodes_of, row, scenes }
import ./tree { Group, Id, Node, Runs }

fn desk_of(space: Workspace) -> Desk {
  Desk { workspace: space, screens: [], layouts: [Layout { name: "Mine", workspace: space }] }
}

// Adds empty groups and groups of one, and gives groups the ids of panes and of each other.
fn roughened(node: Node, edit rng: random.Rng) -> Node {
  ids: List<Id> = [0, 3, 9, 100, 101, 999]
  var changed = node
  if edit changed.part is :group(group) {
    group.id = ids[rng.below(ids.size)]
    for edit child in group.children { child = roughened(child, edit rng) }
    if rng.below(3) == 0 { group.children.insert(0, row(ids[rng.below(ids.size)], [])) }
  }

  if rng.below(4) > 0 { return changed }
  row(ids[rng.below(ids.size)], [changed], weight: node.weight)
}

test "a desk that the page could have made is read back as it was" (seed: u32) {
  for (space, _) in scenes(seed) + directed_scenes(seed) {
    expect from_saved(written(desk_of(space))) == desk_of(space)
  }
}

test "any save that's accepted looks as it was written, and can be edited" (seed: u32) {
  var rng = random.new(seed)
  for (tidy, window) in scenes(seed) {
    rough = Workspace { ..tidy, root: roughened(tidy.root, edit rng) }
    desk = from_saved(written(desk_of(rough))) else panic("its panes are in order")
    for space in [desk.workspace, desk.layouts[0].workspace] {
      expect lay_out(space, window, :ltr, 16).panes == lay_out(rough, window, :ltr, 16).panes
      expect space.fold_order == rough.fold_order

      ids = nodes_of(space.root).map(node => node.id())
      expect Set.of(ids).size == ids.size
      (id, target) = (ids[rng.below(ids.size)], ids[rng.below(ids.size)])
      expect editing.moved(space, id, target, none).root.panes().size == space.fold_order.size

      more = nodes_of(editing.split(space, id, :down).root)
      expect Set.of(more.map(node => node.id())).size == more.size
    }
  }
}

// The page wrote this from a first visit, before panes could have maximums.
pub const old_save: Str = embed "desk_before_maximums.json"

test "a desk that was saved before there were maximums opens as it was, with none" {
  expect from_saved(old_save) == examples.first_desk()
  expect examples.first_desk().workspace.root.panes().all(pane => pane.max_width is none)
}

fn saved_with(name: Str, characters: Int) -> Desk? {
  field = "\"name\":\"{name}\""
  from_saved(old_save.replace(field, "{field},\"max_width\":\{\"characters\":{characters}}"))
}

test "a saved maximum has to be in range, and only text can have one in characters" {
  expect saved_with("Source", 75)?.workspace.pane(1)?.max_width == :characters(75)
  expect saved_with("Source", 201) is none and saved_with("Notes", 75) is none
}

// The page wrote this before a row could run one way. Four panes of a first visit had been given
// maximums, and the workspace had been saved as "Capped".
pub const capped_save: Str = embed "desk_with_maximums.json"

test "a desk that was saved before a row could run one way opens with its maximums" {
  desk = from_saved(capped_save) else panic("the page wrote it")
  expect desk.workspace.root.panes().map(pane => pane.max_width)
    == [:pixels(300), :characters(75), :characters(75), none, :pixels(400)]
  expect desk.layouts
    == examples.first_desk().layouts + [Layout { name: "Capped", workspace: desk.workspace }]
  expect groups_of(desk.workspace.root).map(group => group.runs)
    == List.filled(3, Runs.with_preview)
}
