import ./rules/coach
import ./rules/ledge { Ledge }
import ./stage { Stage }

var ledge = Ledge.harbor

view Page() {
  <main class="app">
    <Stage fall={coach.showpiece(@ledge)}/>
    <aside>
      <h1>"Opening Above the Water"</h1>
      for choice in Ledge.all {
        <button on.click={@ledge = choice}>{choice.title}</button>
      }
    </aside>
  </main>
}
