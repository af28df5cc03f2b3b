import icons { Icon }
import widgets/dialog
import widgets/tabs
import widgets/toasts
import widgets/tooltips
import ./desk
import ./keys
import ./rules/order { Order }
import ./rules/rack { Rack }
import ./rules/shop { Shop }
import ./rules/yard { Yard }
import ./state
import ./text_fields
import ./views/counter { Counter }
import ./views/orders { Orders }
import ./views/papers { Papers }
import ./views/settings { SettingsForm }
import ./views/stock { Stock }

// Nothing on the page shortens a row until the clerk has answered the question about it with a yes.
claim before Order.approve(_, _, _, _, _) { dialog.confirm returned true }

// Nor does anything sell an order, which can't be undone, or make or withdraw a promise.
claim before Shop.sell(_, _, _) { dialog.confirm returned true }
claim before Shop.sell_reserved(_, _, _) { dialog.confirm returned true }
claim before Shop.reserve(_, _, _, _) { dialog.confirm returned true }
claim before Shop.reopen(_, _) { dialog.confirm returned true }

// A reservation is only sold or reopened once those that have ended have been put on hold.
claim before Shop.sell_reserved(_, _, _) { Shop.expire called }
claim before Shop.reopen(_, _) { Shop.expire called }

// Undo doesn't cover the stock or the orders on hold, so these remove nothing without a yes either.
claim before Yard.remove_lumber(_, _) { dialog.confirm returned true }
claim before Yard.remove_stack(_, _, _) { dialog.confirm returned true }
claim before Rack.remove(_, _) { dialog.confirm returned true }
claim before Shop.discard(_, _) { dialog.confirm returned true }

view Page() {
  <div class="app" on.mount={text_fields.watch()} on.keydown={keys.press(event)}>
    <header class="top-bar">
      <h1><Icon name={icons.ruler}/>{state.yard.settings.name}</h1>
      <tabs.Tabs
        id="screens"
        aria-label="Screens"
        items={desk.Screen.all}
        selected={desk.screen}
        on.select={desk.show(value)}
      >
        view label(screen) { "{screen.label}" }
      </tabs.Tabs>
    </header>
    if state.is_unreadable {
      <p class="alert danger" role="alert">
        "What this browser had saved couldn’t be read, so this is the sample yard."
      </p>
    }
    <main>
      <tabs.Panel id="screens">
        match desk.screen {
          :counter => <Counter/>
          :orders => <Orders/>
          :stock => <Stock/>
          :settings => <SettingsForm/>
        }
      </tabs.Panel>
    </main>
    if desk.paperwork is some(paperwork) { <Papers paperwork={paperwork}/> }
    <toasts.ToastList/>
    <dialog.ConfirmDialog/>
    <tooltips.Tooltips/>
  </div>
}
