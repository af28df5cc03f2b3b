import icons { Icon }
import widgets/tooltips
import ./state
import ./views/counter { Counter }

view Page() {
  <div class="app">
    <header class="top-bar">
      <h1><Icon name={icons.ruler}/>{state.yard.settings.name}</h1>
    </header>
    <main><Counter/></main>
    <tooltips.Tooltips/>
  </div>
}
