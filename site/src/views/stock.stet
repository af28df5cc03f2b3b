// The yard's stock: for each type of lumber, its stacks of new boards and its leftovers.
import browser
import fields
import icons { Icon }
import extra/data_table
import widgets/toasts
import ../rules/length { Length, in_feet }
import ../rules/money { Price }
import ../rules/reservation { count_reserved, orders_with }
import ../rules/yard { Lumber }
import ../state
import ../stockroom { Mistake }
import ../text_fields
import ./parts { dollars, drawn_column, every_row, name_orders }

pub view Stock() {
  <div class="stock">
    for name, lumber in state.yard.lumber key name { <LumberCard name={name} lumber={lumber}/> }
    <NewLumber/>
  </div>
}

view LumberCard(name: Str, lumber: Lumber) {
  <section class="sheet" aria-label={name}>
    <header>
      <h2>{name}</h2>
      <button
        class="icon ghost small end"
        aria-label="Remove {name}"
        on.click={stockroom.remove_lumber(name)}
      >
        <Icon name={icons.trash_2}/>
      </button>
    </header>
    <Stacks name={name} lumber={lumber}/>
    <NewStack name={name}/>
    <LeftoverRate name={name} rate={lumber.leftover_rate}/>
    <Leftovers name={name} lumber={lumber}/>
    <NewLeftover name={name}/>
  </section>
}

data StackRow is fields.Fields { length: Length, price: Price, on_hand: Size }

const columns = [
  drawn_column("length", "Length"),
  drawn_column("price", "Price, $"),
  drawn_column("on_hand", "On hand"),
  data_table.actions_column("Remove"),
]

view Stacks(name: Str, lumber: Lumber) {
  live rows = lumber.stacks
    .map((length, stack) => StackRow { length, price: stack.price, on_hand: stack.on_hand })
    .sorted_by(row => row.length)
  live table = data_table.table(@rows, row => "{row.length}", columns, every_row)

  <data_table.Table
    table={@table}
    label="Boards of {name}"
    empty="Add a length to sell."
    cards={false}
    class="ledger"
  >
    view cell(row, field) {
      board = "{name} {in_feet(row.length)}"
      match field {
        "length" => "{in_feet(row.length)}"
        "price" => <input
          aria-label="Price of {board}"
          inputmode="decimal"
          value={row.price}
          on.change={stockroom.set_price(name, row.length, value)}
        />
        "on_hand" => {
          <input
            aria-label="On hand of {board}"
            inputmode="numeric"
            value={row.on_hand}
            on.change={stockroom.set_on_hand(name, row.length, value)}
          />
          reserved = count_reserved(:stack(name, row.length), state.reserved)
          if reserved > 0 { <small class="promised">"{reserved} reserved"</small> }
        }
        else => <button
          class="icon ghost small"
          aria-label="Remove {board}"
          on.click={stockroom.remove_stack(name, row.length)}
        >
          <Icon name={icons.x}/>
        </button>
      }
    }
  </data_table.Table>
}

view NewStack(name: Str) {
  var length = ""
  var price: Price? = none
  var on_hand: Size? = none

  fn add() {
    stockroom.add_stack(name, @length, @price, @on_hand)
    (@length, @price, @on_hand) = ("", none, none)
  }

  <AddForm add={add}>
    <input aria-label="New length of {name}" placeholder="Length" value={edit @length}/>
    <input
      aria-label="New price of {name}"
      placeholder="Price"
      inputmode="decimal"
      value={edit @price}
    />
    <input
      aria-label="New count of {name}"
      placeholder="On hand"
      inputmode="numeric"
      value={edit @on_hand}
    />
    <button aria-label="Add a length of {name}">"Add"</button>
  </AddForm>
}

view LeftoverRate(name: Str, rate: Price) {
  <header class="rack-header">
    <h3>"Leftovers"</h3>
    <label class="rate">
      "$ a foot"
      <input
        aria-label="Leftover rate for {name}"
        inputmode="decimal"
        value={rate}
        on.change={stockroom.set_leftover_rate(name, value)}
      />
    </label>
  </header>
}

view Leftovers(name: Str, lumber: Lumber) {
  live tags = state.yard.rack.leftovers.keys().sorted()

  <ul class="rack">
    for tag in @tags {
      leftover = state.yard.rack.leftovers.get(tag) else continue
      if leftover.lumber != name { continue }
      <li>
        <b>"#{tag}"</b>
        <LeftoverLength tag={tag} length={leftover.length}/>
        " {dollars(lumber.leftover_price(leftover.length))}"
        orders = orders_with(state.reserved, supply => supply.origin == :leftover(tag))
        if not orders.is_empty() {
          " " <small class="promised">"reserved for {name_orders(orders)}"</small>
        }
        <button
          class="icon ghost small"
          aria-label="Remove leftover #{tag}"
          on.click={stockroom.scrap_leftover(tag)}
        >
          <Icon name={icons.x}/>
        </button>
      </li>
    }
  </ul>
}

view LeftoverLength(tag: Int, length: Length) {
  // This is none until something is typed, so a field that's only passed through saves nothing.
  var draft: Text? = none

  live text = @draft else in_feet(length)

  // A toast is still seen if the clerk left the field for another screen.
  fn finish() {
    typed = replace(edit @draft, none) else return
    stockroom.correct_leftover(tag, typed) catch mistake {
      toasts.show("Leftover #{tag} wasn’t changed. {mistake.advice}", kind: :warning)
    }
  }

  <input
    aria-label="Length of leftover #{tag}"
    autocomplete="off"
    spellcheck="false"
    size={max(@text.size, 1)}
    value={@text}
    on.input={@draft = value}
    on.focus={text_fields.target_of(event.handle)?.select()}
    on.blur={finish()}
    on.keydown={
      match event.key {
        "Enter" => finish()
        "Escape" => @draft = none
        else => return
      }

      // Another try then replaces the length that has come back, and isn't added to it.
      field = text_fields.target_of(event.handle)
      await next_draw()
      field?.select()
    }
  />
}

view NewLeftover(name: Str) {
  var length = ""

  fn add() {
    stockroom.add_leftover(name, @length)
    @length = ""
  }

  <AddForm add={add}>
    <input
      aria-label="New leftover of {name}"
      placeholder="Length of a leftover"
      value={edit @length}
    />
    <button aria-label="Add a leftover of {name}">"Add"</button>
  </AddForm>
}

view NewLumber() {
  var name = ""

  fn add() {
    stockroom.add_lumber(@name)
    @name = ""
  }

  <section class="sheet new-lumber">
    <h2>"Another type"</h2>
    <AddForm add={add}>
      <input aria-label="Name of the new type" placeholder="2x8 Fir" value={edit @name}/>
      <button>"Add type"</button>
    </AddForm>
  </section>
}

// If `add` fails, what was typed stays in the fields, with advice under them.
view AddForm(add: later nonblocking fn() fails Mistake, children: view()) {
  var advice = ""

  fn submit() {
    @advice = ""
    add() catch mistake { @advice = mistake.advice }
  }

  <form class="adder" on.submit={submit()}>
    children()
    if not @advice.is_empty() { <p class="problem" role="alert">{@advice}</p> }
  </form>
}
