import icons { Icon }
import ../desk
import ../offers
import ../state
import ./parts { dollars }

// This stays in view however long the order grows.
pub view TotalBar() {
  estimate = state.estimate
  left_out = estimate.shortages.size + estimate.unfinished.size

  <footer class="total-bar">
    <p class="grand-total" role="status">
      <small>"Total"</small> " " {dollars(estimate.quote.total())}
    </p>
    <p class="tally">
      if estimate.board_count() > 0 {
        "{estimate.piece_count().with_noun("piece", "pieces")} from "
        "{estimate.board_count().with_noun("board", "boards")}, {estimate.percent_used()}% used"
      }
      if left_out > 0 {
        " " <span class="badge danger">"{left_out.with_noun("row", "rows")} to check"</span>
      }
    </p>
    if offers.found.first() is some(best) {
      <button class="ghost to-offers" on.click={Window.scroll_into_view("offers")}>
        <Icon name={icons.lightbulb}/>"Could save {dollars(best.amount)}"
      </button>
    }
    <div class="row">
      <button disabled={estimate.requests.is_empty()} on.click={desk.show_quote()}>
        <Icon name={icons.printer}/>"Print quote"
      </button>
      <button disabled={estimate.batches.is_empty()} on.click={desk.reserve()}>"Reserve"</button>
      <button class="primary" disabled={estimate.batches.is_empty()} on.click={desk.send_to_saw()}>
        "Send to saw"
      </button>
    </div>
  </footer>
}
