// Where the workspace is described.
import ../state
import ./fold_order { FoldOrder }
import ./inspector { Inspector }
import ./outline { Outline }

pub view Sidebar() {
  <aside>
    <section class="panel" aria-labelledby="panes-title" tabindex="-1">
      <header>
        <h2 id="panes-title">"Panes"</h2>
        <p class="end">"Weight"</p>
      </header>
      <Outline/>
      <Inspector key={state.selected.id()} node={state.selected}/>
    </section>
    <FoldOrder/>
  </aside>
}
