// An editor for overdue payment letters, which measures how firm they are.
import ./views/paper { Paper }

view Page() {
  <div class="app">
    <header class="masthead">
      <hgroup>
        <h1>"Firm " <em>"but"</em> " Friendly"</h1>
        <p>"Ask for your money without groveling, and without exploding."</p>
      </hgroup>
    </header>
    <main><Paper/></main>
  </div>
}
