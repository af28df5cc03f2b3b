// The customer pays for each board that's used, and a fee for each piece that's cut from one.
import json { Json }
import ./money { Price, TaxRate, Usd }
import ./plan { Board, Supply }

pub data Line is Json { supply: Supply, count: Int }

pub data Quote is Json { lines: List<Line>, cut_pieces: Int, cutting_fee: Price, tax_rate: TaxRate }

pub fn Quote.new(boards: [Board], cutting_fee: Price, tax_rate: TaxRate) -> Quote {
  // Each board is charged for once, at its own price.
  claim result.lines.sum(line => line.count * line.supply.price.units)
    == boards.sum(board => board.supply.price.units)

  var lines = List<Line>()
  for board in boards {
    if lines.find_where(line => line.supply == board.supply) is some(at) {
      lines[at].count += 1
    } else {
      lines.push(Line { supply: board.supply, count: 1 })
    }
  }

  cut_pieces = boards.sum(board => if board.is_sold_whole() { 0 } else { board.pieces.size })
  Quote { lines, cut_pieces, cutting_fee, tax_rate }
}

pub fn Line.amount(self) -> Usd { Usd(@supply.price) * @count }

pub fn Quote.cutting(self) -> Usd { Usd(@cutting_fee) * @cut_pieces }

pub fn Quote.subtotal(self) -> Usd {
  Usd.units(@lines.sum(line => line.amount().units)) + @cutting()
}

// Half a cent rounds up. The rate's units are thousandths of a percent.
pub fn Quote.tax(self) -> Usd {
  @subtotal().mul_div(@tax_rate.units, 100_000, :half_up) else panic("the tax overflowed")
}

pub fn Quote.total(self) -> Usd { @subtotal() + @tax() }
