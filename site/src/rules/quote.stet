// The customer pays for each board that's used, and a fee for each piece that's cut from one.
import json { Json }
import ./money { Price, TaxRate, Usd }
import ./plan { Board, Supply }

pub data Line is Json { supply: Supply, count: Int }

pub data Quote is Json { lines: List<Line>, cut_pieces: Int, cutting_fee: Price, tax_rate: TaxRate }

// Whether a quote has just these boards, and a fee for each piece that doesn't take one whole.
pub spec fn Quote.is_for(self, boards: [Board]) -> Bool {
  has_boards = every supply: Supply {
    @lines.sum(line => if line.supply == supply { line.count } else { 0 })
      == boards.count(board => board.supply == supply)
  }

  has_boards
    and @lines.all(line => line.count >= 1)
    and @cut_pieces == boards.sum(board => pieces_cut(board))
}

// This is worked out apart from `Board.is_sold_whole`, so that a slip there can't go unnoticed.
pub spec fn pieces_cut(board: Board) -> Int {
  if board.pieces is [only] and only.length == board.supply.length { 0 } else { board.pieces.size }
}

pub fn Quote.new(boards: [Board], cutting_fee: Price, tax_rate: TaxRate) -> Quote {
  claim result.is_for(boards) and result.cutting_fee == cutting_fee and result.tax_rate == tax_rate

  // Each board is charged for once, at its own price.
  claim result.lines.sum(line => line.count * line.supply.price.units)
    == boards.sum(board => board.supply.price.units)

  var lines = List<Line>()
  for board in boards {
    if lines.find_where(line => line.supply == board.supply) is some(at) {
      lines[at].count += 1
    } else {
      lines.push(Line { supply: board.supply, count: 1 })
    }
  }

  cut_pieces = boards.sum(board => if board.is_sold_whole() { 0 } else { board.pieces.size })
  Quote { lines, cut_pieces, cutting_fee, tax_rate }
}

pub fn Line.amount(self) -> Usd { Usd(@supply.price) * @count }

pub fn Quote.cutting(self) -> Usd { Usd(@cutting_fee) * @cut_pieces }

pub fn Quote.subtotal(self) -> Usd {
  claim result.units
    == @lines.sum(line => line.count * line.supply.price.units) + @cut_pieces * @cutting_fee.units

  Usd.units(@lines.sum(line => line.amount().units)) + @cutting()
}

// Half a cent rounds up. The rate's units are thousandths of a percent.
pub fn Quote.tax(self) -> Usd {
  claim if @subtotal() >= 0.00 {
    -50_000 < 100_000 * result.units - @subtotal().units * @tax_rate.units <= 50_000
  }

  @subtotal().mul_div(@tax_rate.units, 100_000, :half_up) else panic("the tax overflowed")
}

pub fn Quote.total(self) -> Usd {
  claim result.units == @subtotal().units + @tax().units

  @subtotal() + @tax()
}
