// A workspace, and which of its panes fold away in a window that's too small for them all.
import json { Json }
import ./geometry { Axis, Extent }
import ./tree {
  Id, Node, Pane, fits_in, is_measurable, max_span, panes_in, span_grows, span_is_limited, span_of,
}

pub const max_panes = 10

// `fold_order` has the id of each pane, from the first to fold away to the one that never does.
pub data Workspace { root: Node, fold_order: List<Id> }
  where 1 <= fold_order.size <= max_panes and lists_each_pane(root, fold_order)

pub Workspace is Json

fn lists_each_pane(root: Node, order: [Id]) -> Bool {
  ids = root.panes().map(pane => pane.id)
  ids.size == order.size
    and Set.of(ids).size == ids.size
    and ids.all(id => order.has(id))
    and order.all(id => ids.has(id))
}

pub fn Workspace.pane(self, id: Id) -> Pane? {
  claim (result is not none) == @fold_order.has(id)
  claim if result is some(pane) { pane.id == id and panes_in(@root).has(pane) }

  @root.panes().first_where(pane => pane.id == id)
}

pub fn Workspace.panes_in_fold_order(self) -> List<Pane> {
  claim result.size == @fold_order.size
  claim every i, pane in result { pane.id == @fold_order[i] and panes_in(@root).has(pane) }

  @fold_order.filter_map(id => @pane(id))
}

pub fn Workspace.names(self, ids: [Id]) -> List<Text> {
  claim if every id in ids { @fold_order.has(id) } {
    result.size == ids.size and every i, name in result {
      any pane in panes_in(@root) { pane.id == ids[i] and pane.name == name }
    }
  }

  ids.filter_map(id => @pane(id)?.name)
}

// The order is honored if each pane shows just when it fits beside those that outlast it.
pub spec fn survivors(root: Node, order: [Id], window: Extent) -> [Id] {
  claim result.size <= order.size and every id in result { order.has(id) }
  claim order.size == 0 or result.has(order[order.size - 1])
  claim result.size <= 1 or fits_in(root, result, window)

  if order.size <= 1 { return order }
  later = survivors(root, order[1..], window)
  if fits_in(root, [order[0]] + later, window) { [order[0]] + later } else { later }
}

// Returns the panes that show in a window. The last in the order always does, since something has
// to fill it. A small pane can come back once a larger one has gone, as there's then room for it.
pub fn Workspace.shown_in(self, window: Extent) -> List<Id> {
  claim result == survivors(@root, @fold_order, window)
  claim every id in @fold_order { result.has(id) or not fits_in(@root, [id] + result, window) }

  last = @fold_order.size - 1
  var shown: List<Id> = [@fold_order[last]]
  for at in reverse 0..last {
    invariant shown == survivors(@root, @fold_order[at..], window)

    with_this = [@fold_order[at]] + shown
    proof can_be_measured(self, with_this)
    if @root.fits(with_this, window) { shown = with_this }
  }

  proof folds_only_if_needed(@root, @fold_order, window)
  shown
}

pub proof fn folds_only_if_needed(root: Node, order: [Id], window: Extent) {
  spec shown = survivors(root, order, window)
  claim every id in order { shown.has(id) or not fits_in(root, [id] + shown, window) }

  if order.size > 1 {
    folds_only_if_needed(root, order[1..], window)
    later = survivors(root, order[1..], window)
    prove every id in order {
      if fits_in(root, [id] + shown, window) { fits_in(root, [id] + later, window) }
    } by {
      span_grows(root, :across, [id] + later, [id] + shown)
      span_grows(root, :down, [id] + later, [id] + shown)
    }
  }
}

pub proof fn can_be_measured(space: Workspace, shown: [Id]) {
  claim is_measurable(space.root, shown)

  // Ten panes at the largest minimum are far under the limit, either way.
  prove every axis: Axis { span_of(space.root, axis, shown) <= max_span } by {
    span_is_limited(space.root, axis, shown)
  }
}

pub proof fn ids_are_distinct(space: Workspace) {
  claim panes_in(space.root).all_distinct(pane => pane.id)
  claim space.fold_order.all_distinct(id => id)

  pigeonhole(panes_in(space.root), pane => pane.id, space.fold_order)
}
