import icons { Icon }
import widgets/dialog
import widgets/tooltips
import ./rules/order { Order }
import ./state
import ./views/counter { Counter }

// Nothing on the page shortens a row until the clerk has answered the question about it with a yes.
claim before Order.approve(_, _, _) { dialog.confirm returned true }

view Page() {
  <div class="app">
    <header class="top-bar">
      <h1><Icon name={icons.ruler}/>{state.yard.settings.name}</h1>
    </header>
    <main><Counter/></main>
    <dialog.ConfirmDialog/>
    <tooltips.Tooltips/>
  </div>
}
