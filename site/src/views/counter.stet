// The main screen: the order on one side, and its boards on the other.
import icons { Icon }
import ../desk
import ../rules/length
import ../state
import ../typing
import ./drawing { Drawing }
import ./grid { Grid }
import ./offer_cards { OfferCards }
import ./parts { dollars }
import ./quote { Omissions, QuoteTable }

pub view Counter() {
  <div class="counter">
    <div class="stack">
      <section class="sheet" aria-label="Order">
        <OrderHeader/>
        <Grid/>
        <p class="hint">
          "Type lengths as they’re said: "
          <code>"3 ft 7 5/8"</code> ", " <code>"3' 7.5"</code> " or " <code>"43 5/8"</code>
          ". " <kbd>"Enter"</kbd> " moves on. You can paste rows too."
        </p>
      </section>
      <OfferCards/>
      <QuoteSheet/>
    </div>
    <Boards/>
  </div>
  <TotalBar/>
}

view OrderHeader() {
  fn set_customer(name: Text) { state.change_order(order => order.customer = name.trim()) }

  <header>
    <h2>"Order {state.order.number}"</h2>
    <input
      id="customer"
      class="customer"
      aria-label="Customer"
      placeholder="Customer or job"
      autocomplete="off"
      key={state.order.number}
      value={state.order.customer}
      on.change={set_customer(value)}
      on.keydown.enter={Window.focus(typing.cell_id(state.order.next_id, :quantity))}
    />
    <div class="history">
      <button
        class="icon ghost"
        aria-label="Undo"
        data-tip="Undo"
        disabled={not state.can_undo}
        on.click={state.step_back()}
      >
        <Icon name={icons.undo_2}/>
      </button>
      <button
        class="icon ghost"
        aria-label="Redo"
        data-tip="Redo"
        disabled={not state.can_redo}
        on.click={state.step_forward()}
      >
        <Icon name={icons.redo_2}/>
      </button>
    </div>
    <button on.click={desk.start_order()}><Icon name={icons.plus}/>"New order"</button>
  </header>
}

view Boards() {
  live saw = state.estimate.saw

  <section class="sheet" aria-label="Cutting plan">
    <header>
      <h2>"Cutting plan"</h2>
      <p class="muted allowances">
        "Blade {length.in_inches(@saw.blade)}, trim {length.in_inches(@saw.trim)} each end"
      </p>
    </header>
    <Omissions estimate={state.estimate}/>
    if state.estimate.batches.is_empty() {
      <p class="nothing-yet">
        <Icon name={icons.ruler}/>
        "Each board and its cuts will be drawn here as you type."
      </p>
    } else {
      <Drawing estimate={state.estimate} picked={typing.focused_mark}/>
    }
  </section>
}

view QuoteSheet() {
  fn set_takes_offcuts(takes: Bool) { state.change_order(order => order.takes_offcuts = takes) }

  <section class="sheet" aria-label="Quote">
    <header>
      <h2>"Quote"</h2>
      <label class="end">
        <input
          type="checkbox"
          checked={state.order.takes_offcuts}
          on.change={set_takes_offcuts(checked)}
        />
        "Customer takes the offcuts"
      </label>
    </header>
    <QuoteTable quote={state.estimate.quote}/>
  </section>
}

// This stays in view however long the order grows.
view TotalBar() {
  estimate = state.estimate
  left_out = estimate.shortages.size + estimate.unfinished.size

  <footer class="total-bar">
    <p class="grand-total" role="status">
      <small>"Total"</small> " " {dollars(estimate.quote.total())}
    </p>
    <p class="tally">
      if estimate.board_count() > 0 {
        "{estimate.piece_count().with_noun("piece", "pieces")} from "
        "{estimate.board_count().with_noun("board", "boards")}, {estimate.percent_used()}% used"
      }
      if left_out > 0 {
        " " <span class="badge danger">"{left_out.with_noun("row", "rows")} to check"</span>
      }
    </p>
    <div class="row">
      <button disabled={estimate.requests.is_empty()} on.click={desk.show_quote()}>
        <Icon name={icons.printer}/>"Print quote"
      </button>
      <button class="primary" disabled={estimate.batches.is_empty()} on.click={desk.send_to_saw()}>
        "Send to saw"
      </button>
    </div>
  </footer>
}
