// Draws boards to one scale, with their pieces, cuts, trims and offcuts.
import ../rules/estimate { Batch, Estimate, Fate }
import ../rules/length { foot, in_feet, in_inches }
import ../rules/plan { Board, Piece, Supply }
import ./parts { paint_of }

// `picked` is the mark of the pieces to pick out.
pub view Drawing(estimate: Estimate, picked: Text?) {
  live feet = scale_in_feet(estimate)

  <div class="drawing" style.--feet="{@feet}">
    <Ruler feet={@feet}/>
    for lumber in estimate.lumber() {
      <section>
        <h3>{lumber}</h3>
        for at, batch in estimate.batches if batch.board.supply.lumber == lumber key at {
          <figure id="batch-{at}" class="batch">
            <figcaption>
              <BatchWood batch={batch}/>
              " "
              <span class="muted">{offcut_text(estimate, batch)}</span>
            </figcaption>
            <Plank estimate={estimate} board={batch.board} picked={picked}/>
          </figure>
        }
      </section>
    }
  </div>
}

fn scale_in_feet(estimate: Estimate) -> Int {
  (estimate.batches.map(batch => Int(batch.board.supply.length)).max() else foot).ceil_div(foot)
}

view Ruler(feet: Int) {
  step = feet.ceil_div(20)

  <div class="ruler" aria-hidden="true">
    for mark in 1..=feet {
      <span>
        if mark % step == 0 { "{mark}" }
      </span>
    }
  </div>
}

// The boards or the leftover that a batch is cut from.
pub view BatchWood(batch: Batch) {
  supply = batch.board.supply

  <b class="source">
    match supply.origin {
      :stock(_) => "{batch.count.with_noun("board", "boards")} of {in_feet(supply.length)}"
      :leftover(tag) => {
        <span class="tag">"Leftover #{tag}"</span> " {in_feet(supply.length)}"
      }
    }
  </b>
}

table words_for(fate: Fate) -> Str {
  :scrap    => "scrap"
  :rack     => "for the rack"
  :customer => "for the customer"
}

pub fn offcut_text(estimate: Estimate, batch: Batch) -> Text {
  if batch.board.is_sold_whole() { return "Whole, with no cuts" }
  (length, fate) = estimate.offcut(batch.board) else return "Nothing left over"
  "{in_feet(length)} {words_for(fate)}"
}

pub view Plank(estimate: Estimate, board: Board, picked: Text? = none) {
  length = board.supply.length

  <div
    class="plank"
    class.weathered={board.supply.origin is :leftover(_)}
    style.width="{percent(length, scale_in_feet(estimate) * foot)}%"
  >
    for at, stretch in estimate.stretches(board) key at {
      width = percent(stretch.length, length)
      match stretch.part {
        :piece(index) => <Slice piece={board.pieces[index]} picked={picked} style.width="{width}%"/>
        :trim => <div class="trim" style.width="{width}%"></div>
        :cut => <div class="cut" style.width="{width}%"></div>
        :offcut => {
          is_scrap = estimate.offcut(board) is some((_, :scrap))
          <div class="offcut" class.scrap={is_scrap} style.width="{width}%"></div>
        }
      }
    }
  </div>
}

view Slice(piece: Piece, picked: Text?, ...div) {
  <div
    class="piece paint-{paint_of(piece.mark)}"
    class.picked={picked == piece.mark}
    data-tip="{piece.mark}: {in_feet(piece.length)}"
    ...
  >
    <b>{piece.mark}</b>
    " "
    <span>{in_inches(piece.length)}</span>
  </div>
}

fn percent(part: Int, whole: Int) -> F64 { F64(part) * 100.0 / F64(whole) }
