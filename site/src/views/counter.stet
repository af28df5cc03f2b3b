// The main screen: the order on one side, and its boards on the other.
import icons { Icon }
import ../rules/length
import ../state
import ../typing
import ./drawing { Drawing }
import ./grid { Grid }

pub view Counter() {
  <div class="counter">
    <div class="stack">
      <section class="sheet" aria-label="Order">
        <OrderHeader/>
        <Grid/>
        <p class="hint">
          "Type lengths as they’re said: "
          <code>"3 ft 7 5/8"</code> ", " <code>"3' 7.5"</code> " or " <code>"43 5/8"</code>
          ". " <kbd>"Enter"</kbd> " moves on."
        </p>
      </section>
    </div>
    <div class="stack">
      <Boards/>
    </div>
  </div>
}

view OrderHeader() {
  fn set_customer(name: Text) { state.change_order(order => order.customer = name.trim()) }

  <header>
    <h2>"Order {state.order.number}"</h2>
    <input
      class="customer"
      aria-label="Customer"
      placeholder="Customer or job"
      autocomplete="off"
      key={state.order.number}
      value={state.order.customer}
      on.change={set_customer(value)}
    />
  </header>
}

view Boards() {
  live saw = state.estimate.saw

  <section class="sheet" aria-label="Cutting plan">
    <header>
      <h2>"Cutting plan"</h2>
      <p class="muted allowances">
        "Blade {length.in_inches(@saw.blade)}, trim {length.in_inches(@saw.trim)} each end"
      </p>
    </header>
    if state.estimate.batches.is_empty() {
      <p class="nothing-yet">
        <Icon name={icons.ruler}/>
        "Each board and its cuts will be drawn here as you type."
      </p>
    } else {
      <Drawing estimate={state.estimate} picked={typing.focused_mark}/>
    }
  </section>
}
