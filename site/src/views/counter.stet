// The main screen: the order on one side, and its boards on the other.
import icons { Icon }
import extra/panes { Pane, Panes }
import ../desk
import ../grid_focus
import ../state
import ../typing
import ./grid { Grid }
import ./offer_cards { OfferCards }
import ./plan_sheet { PlanSheet }
import ./quote { QuoteTable }
import ./total_bar { TotalBar }

const layout = [
  Pane { label: "Order", size: 700, least: 560 },
  Pane { label: "Cutting plan", least: 380 },
]

fn has_room_for_panes() -> Bool { Window.matches_media("(width >= 64rem)") }

pub view Counter() {
  var is_wide = has_room_for_panes()

  task follow_the_window {
    loop {
      await Window.wait_for(["resize"])
      if has_room_for_panes() == @is_wide { continue }

      // The order is drawn afresh, and its fields don't hear that they've lost the focus.
      grid_focus.leave()
      @is_wide = not @is_wide
    }
  }

  if @is_wide {
    <Panes panes={layout} class="counter">
      view pane(index) {
        <div class="side">
          if index == 0 {
            <OrderSheet/> <OfferCards/> <QuoteSheet/>
          } else {
            <PlanSheet follows_focus={true}/>
          }
        </div>
      }
    </Panes>
  } else {
    <div class="side">
      <OrderSheet/> <OfferCards/> <PlanSheet follows_focus={false}/> <QuoteSheet/>
    </div>
  }
  <TotalBar/>
}

view OrderSheet() {
  <section class="sheet" aria-label="Order">
    <OrderHeader/>
    // If another tab brings another order, the typing doesn't go on into that one's row.
    <Grid key={state.order.number}/>
    <p class="hint">
      "Type lengths as they’re said: "
      <code>"3 ft 7 5/8"</code> ", " <code>"3' 7.5"</code> " or " <code>"43 5/8"</code>
      ". " <kbd>"Enter"</kbd> " moves on. You can paste rows too."
    </p>
  </section>
}

view OrderHeader() {
  <header>
    <h2>"Order {state.order.number}"</h2>
    <input
      id="customer"
      class="customer"
      aria-label="Customer"
      placeholder="Customer or job"
      autocomplete="off"
      key={state.order.number}
      value={typing.customer}
      on.input={typing.set_customer(value)}
      on.blur={typing.finish()}
      on.keydown.enter={grid_focus.go_to_new_row()}
    />
    <div class="history">
      <button
        class="icon ghost"
        aria-label="Undo"
        data-tip="Undo"
        disabled={not state.can_undo}
        on.click={state.step_back()}
      >
        <Icon name={icons.undo_2}/>
      </button>
      <button
        class="icon ghost"
        aria-label="Redo"
        data-tip="Redo"
        disabled={not state.can_redo}
        on.click={state.step_forward()}
      >
        <Icon name={icons.redo_2}/>
      </button>
    </div>
    <button on.click={desk.start_order()}><Icon name={icons.plus}/>"New order"</button>
  </header>
}

view QuoteSheet() {
  fn set_takes_offcuts(takes: Bool) {
    state.change_order_with_undo(order => order.takes_offcuts = takes)
  }

  <section class="sheet" aria-label="Quote">
    <header>
      <h2>"Quote"</h2>
      <label class="end">
        <input
          type="checkbox"
          checked={state.order.takes_offcuts}
          on.change={set_takes_offcuts(checked)}
        />
        "Customer takes the offcuts"
      </label>
    </header>
    <QuoteTable quote={state.estimate.quote}/>
  </section>
}
