import ./views/stage { Stage }

view Page() {
  <div class="app">
    <header class="masthead">
      <h1>"Pane Shares"</h1>
      <p>"Trade screen space among panes, in both directions."</p>
    </header>
    <main>
      <Stage/>
    </main>
  </div>
}
