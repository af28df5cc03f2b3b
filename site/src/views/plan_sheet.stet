// The cutting plan of the order at the counter.
import icons { Icon }
import ../grid_focus
import ../rules/length { in_inches }
import ../state
import ./drawing { Drawing }
import ./quote { Omissions }

// With `follows_focus`, it scrolls to the row that the clerk is in, or else to the one just
// entered.
pub view PlanSheet(follows_focus: Bool) {
  live saw = state.estimate.saw
  live batch_to_show =
    batch_with(grid_focus.focused_mark) else batch_with(state.estimate.requests.last()?.mark)

  task follow_the_clerk {
    run while follows_focus and grid_focus.is_in_grid
    restart on @batch_to_show

    if @batch_to_show is some(at) { Window.scroll_into_view("batch-{at}") }
  }

  <section class="sheet" aria-label="Cutting plan">
    <header>
      <h2>"Cutting plan"</h2>
      <p class="muted allowances">
        "Blade {in_inches(@saw.blade)}, trim {in_inches(@saw.trim)} each end"
      </p>
    </header>
    <Omissions estimate={state.estimate}/>
    if state.estimate.batches.is_empty() {
      <p class="nothing-yet">
        <Icon name={icons.ruler}/>
        "Each board and its cuts will be drawn here as you type."
      </p>
    } else {
      <Drawing estimate={state.estimate} picked={grid_focus.focused_mark}/>
    }
  </section>
}

fn batch_with(mark: Text?) -> Size? {
  state.estimate.batches.find_where(batch => batch.board.pieces.any(piece => piece.mark == mark))
}
