// How the yard cuts and charges. Each field is saved as it's left.
import widgets/toasts
import ../rules/length { Gap, Length, foot, in_feet, max_feet }
import ../rules/saw { Allowance }
import ../rules/tape
import ../rules/yard { Settings }
import ../state
import ../stockroom

fn change(make_change: pure fn(edit Settings)) {
  stockroom.change_yard(yard => make_change(edit yard.settings))
}

pub view SettingsForm() {
  settings = state.yard.settings

  <div class="settings">
    <section class="sheet">
      <h2>"At the saw"</h2>
      <LengthField
        label="Blade width"
        length={settings.saw.blade}
        on.change={change(it => it.saw.blade = Allowance(value))}
      >
        "What each cut turns to sawdust."
      </LengthField>
      <LengthField
        label="End trim"
        length={settings.saw.trim}
        on.change={change(it => it.saw.trim = Allowance(value))}
      >
        "Taken off both ends of any board that’s cut. A piece as long as a board takes it whole."
      </LengthField>
      <LengthField
        label="Shortest leftover"
        length={settings.shortest_leftover}
        least={1}
        most={max_feet * foot}
        on.change={change(it => it.shortest_leftover = Length(value))}
      >
        "A shorter offcut is scrap."
      </LengthField>
      <LengthField
        label="Most to shorten by"
        length={settings.max_shortening}
        on.change={change(it => it.max_shortening = Allowance(value))}
      >
        "The most that’s offered to save a board. With 0, nothing is."
      </LengthField>
    </section>
    <section class="sheet">
      <h2>"On the quote"</h2>
      <label>
        "Name of the yard"
        <input
          value={settings.name}
          on.change={if not value.is_blank() { change(it => it.name = value.trim()) }}
        />
      </label>
      <label>
        "Fee for each piece cut, $"
        <input
          inputmode="decimal"
          value={settings.cutting_fee}
          on.change={change(it => it.cutting_fee = value)}
        />
      </label>
      <label>
        "Sales tax, %"
        <input
          inputmode="decimal"
          value={settings.tax_rate}
          on.change={change(it => it.tax_rate = value)}
        />
      </label>
      <label>
        "Days to reserve for"
        <input
          aria-label="Days to reserve for"
          inputmode="numeric"
          value={settings.days_to_reserve}
          on.change={change(it => it.days_to_reserve = value)}
        />
        <small>"From 1 to 90. Orders that are already reserved keep their last day."</small>
      </label>
      <p class="hint">"The stock, the orders and these settings are kept in this browser only."</p>
    </section>
  </div>
}

view LengthField(
  label: Str,
  length: Gap,
  least: Gap = 0,
  most: Gap = foot,
  on.change: Gap,
  children: view(),
) {
  fn refuse(reason: Str) {
    toasts.show("{label} wasn’t changed. {reason}", kind: :warning)
  }

  fn submit(text: Str) {
    typed = tape.read_gap(text) catch problem { return refuse(problem.explanation()) }
    if least <= typed <= most { return on.change(typed) }
    refuse("It has to be from {in_feet(least)} to {in_feet(most)}.")
  }

  <label>
    {label}
    <input aria-label={label} value={in_feet(length)} on.change={submit(value)}/>
    <small>children()</small>
  </label>
}
