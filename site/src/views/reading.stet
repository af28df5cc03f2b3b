// Says how a row has been understood, or what's wrong with it.
import ../grid_focus
import ../offers
import ../rules/length { Length, foot, in_feet, in_inches }
import ../rules/order { Request, Row, max_quantity }
import ../rules/tape { Misreading }
import ../state
import ../typing

pub view Reading(row: Row, mark: Str) {
  live draft = typing.text_in(row, :length)
  live missing = state.estimate.missing(mark)

  <div class="reading">
    if @draft is some(typed) {
      // Half a length isn't a mistake yet.
      if (Row { ..row, length: typed }).asked_length() is some(length) {
        <Measure length={length}/>
      }
    } else if row.count() is none {
      <span class="problem">"The quantity has to be from 1 to {max_quantity}."</span>
    } else if row.length.is_blank() {
      if not row.is_blank() { <span class="muted">"Needs a length."</span> }
    } else if misreading(row.length) is some(problem) {
      <span class="problem">{problem.explanation()}</span>
      if problem is :between_marks(below, above) { <Marks row={row} lengths={[below, above]}/> }
    } else if row.request(mark) is some(request) {
      <Measure length={request.length}/>
      if request.length != request.asked { <Approval row={row} request={request}/> }
      if @missing > 0 { <span class="problem">"{@missing} unavailable"</span> }
    } else {
      <span class="problem">"Needs a board type."</span>
    }
    if state.yard.is_unclear(row.lumber) { <span class="problem">"Choose a board type."</span> }
  </div>
}

fn misreading(text: Str) -> Misreading? {
  _ = tape.read_length(text) catch problem { return problem }
  none
}

view Measure(length: Length) {
  <span class="measure">
    <b>{in_feet(length)}</b>
    if length >= foot { " " <small>{in_inches(length)}</small> }
  </span>
}

view Approval(row: Row, request: Request) {
  <span class="approval">
    "{in_inches(request.asked - request.length)} off, approved. "
    <button
      class="link"
      aria-label="Restore {request.mark}"
      on.click={offers.keep_as_asked(row.id)}
    >
      "Restore"
    </button>
  </span>
}

// The page never rounds, so the clerk chooses which way to go.
view Marks(row: Row, lengths: List<Int>) {
  fn choose(text: Str) {
    typing.set(row, :length, text)
    grid_focus.move_on(row, :length)
  }

  <span class="marks">
    for length in lengths if Length.of(length) is not none {
      <button class="small" on.click={choose(in_feet(length))}>"Use {in_feet(length)}"</button>
    }
  </span>
}
