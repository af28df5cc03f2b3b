// The fields of the order's grid.
import browser
import widgets/combobox
import ../grid_focus
import ../pasting
import ../rules/order { Field, Row }
import ../rules/yard { Yard }
import ../state
import ../text_fields
import ../typing

table label_of(field: Field) -> Str {
  :quantity => "Quantity"
  :lumber   => "Board"
  :length   => "Length"
  :note     => "Note"
}

pub view Cell(row: Row, mark: Str, field: Field, on.key: KeyEvent, ...input) {
  live text = typing.text_in(row, field) else row.text(field)

  <input
    id={grid_focus.cell_id(row.id, field)}
    aria-label="{label_of(field)} {mark}"
    autocomplete="off"
    spellcheck="false"
    value={@text}
    on.input={typing.set(row, field, value)}
    on.focus={
      grid_focus.arrive(row)
      text_fields.target_of(event.handle)?.select()
    }
    on.blur={grid_focus.leave()}
    on.keydown={on.key(event)}
    on.paste={if pasting.paste_rows(event.text, field) { event.prevent_default() }}
    ...
  />
}

pub fn press(event: KeyEvent, row: Row, field: Field) {
  match event.key {
    "Enter" => grid_focus.move_on(row, field)
    "ArrowDown" => grid_focus.move(row, 1, field)
    "ArrowUp" => grid_focus.move(row, -1, field)
    "Escape" => typing.cancel()
    else => return
  }

  event.prevent_default()
}

// `above` is the type that the row takes if this is left empty.
pub view LumberCell(row: Row, mark: Str, above: Str) {
  live options = options_for(typing.text_in(row, :lumber), row, above, state.yard)
  live list = combobox.choices(@options, mode: :in_text, on.pick: pick(value))

  fn pick(name: Str) {
    typing.set(row, :lumber, name)
    grid_focus.move_on(row, :lumber)
  }

  <Cell
    row={row}
    mark={mark}
    field={:lumber}
    placeholder={if above.is_empty() { "2x4" } else { above }}
    role="combobox"
    aria-autocomplete="list"
    aria-expanded={@list.is_showing}
    aria-controls={@list.id}
    aria-activedescendant={@list.active_id}
    on.input={@list.start_over()}
    on.click={@list.open()}
    on.blur={@list.close()}
    on.key={if not @list.press(value) { press(value, row, :lumber) }}
  />
  <combobox.Listbox list={@list} no_options="Not stocked">
    view row(name) { {name} }
  </combobox.Listbox>
}

// Enter and Tab pick the first option. So until something is typed, that's the type that the cell
// shows, even if the yard has no such type.
fn options_for(draft: Text?, row: Row, above: Str, yard: Yard) -> List<Text> {
  if draft is some(typed) and not typed.is_blank() { return yard.lumber_matching(typed) }
  shown: Text = if draft is none and not row.lumber.is_empty() { row.lumber } else { above }
  var options = yard.lumber.keys().filter(name => name != shown)
  if not shown.is_empty() { options.insert(0, shown) }
  options
}
