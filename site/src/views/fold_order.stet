// The order in which panes give up their place.
import extra/sortable { Sortable }
import ../rules/workspace { Workspace }
import ../state

pub view FoldOrder() {
  <section class="panel" aria-labelledby="order-title">
    <header>
      <h2 id="order-title">"Folding order"</h2>
      <p>"A pane folds when it can't fit beside those below it. Drag to reorder."</p>
    </header>
    <Sortable
      items={state.workspace.panes_in_fold_order()}
      id={pane => Int(pane.id)}
      name={pane => pane.name}
      label="Folding order"
      class="order"
      on.move={state.edit_workspace(space => reordered(space, value))}
    >
      view row(pane) {
        <span class="entry">
          <i class="swatch tone-{pane.id}"></i>
          <bdi>{pane.name}</bdi>
          if state.workspace.fold_order.last() == pane.id { " " <small>"never folds"</small> }
        </span>
      }
    </Sortable>
  </section>
}

fn reordered(space: Workspace, move: sortable.Move<Int>) -> Workspace {
  var fold_order = space.fold_order
  move.apply(edit fold_order, id => Int(id))
  Workspace { ..space, fold_order }
}
