// The saw ticket: for each board, what to fetch, what to cut, and what to do with the rest.
import ../rules/length { foot, in_feet, in_inches }
import ../rules/sale { Sale }
import ./drawing { BatchWood, Plank, offcut_text }
import ./parts { Mark }
import ./pull_list { PullList }

pub view TicketBody(sale: Sale) {
  estimate = sale.estimate

  <p class="ticket-summary">
    "{estimate.piece_count().with_noun("piece", "pieces")} from "
    "{estimate.board_count().with_noun("board", "boards")}. "
    "The blade is {in_inches(estimate.saw.blade)}, so cut on the waste side of each line."
  </p>
  <PullList quote={estimate.quote}/>
  for at, batch in estimate.batches key at {
    <section class="job">
      <h3>"{batch.board.supply.lumber}: " <BatchWood batch={batch}/></h3>
      <Plank estimate={estimate} board={batch.board}/>
      <Steps sale={sale} at={at}/>
    </section>
  }
}

view Steps(sale: Sale, at: Size) {
  estimate = sale.estimate
  batch = estimate.batches[at]

  <ul class="steps">
    if estimate.stretches(batch.board).any(stretch => stretch.part is :trim) {
      <li>"Trim {in_inches(estimate.saw.trim)} off the end"</li>
    }
    for index, (piece, count) in batch.board.runs() key index {
      <li>
        <Mark mark={piece.mark}/>
        " " <b>"{count} × {in_inches(piece.length)}"</b>
        if piece.length >= foot { " ({in_feet(piece.length)})" }
        if batch.count > 1 { " from each board" }
        " " <i>{estimate.requests.first_where(it => it.mark == piece.mark)?.note else ""}</i>
      </li>
    }
    <li>
      {offcut_text(estimate, batch)}
      match sale.tags_for(at) {
        some((first, last)) if first == last => <b>", tag #{first}"</b>
        some((first, last)) => <b>", tags #{first} to #{last}"</b>
        none => {}
      }
    </li>
  </ul>
}
