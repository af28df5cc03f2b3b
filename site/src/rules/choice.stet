// One board of a proposal, and what it costs.
import ./money { Price }
import ./patterns { Pattern }
import ./plan { Supply }

// `supply` is a position in the list of supplies.
pub data Choice { supply: Size, pattern: Pattern }

pub fn Choice.is_whole(self, supplies: [Supply]) -> Bool {
  @pattern.count == 1 and @pattern.wood == supplies[@supply].length
}

// What it adds to the quote's subtotal.
pub fn Choice.cents(self, supplies: [Supply], cutting_fee: Price) -> Int {
  cut_pieces = if @is_whole(supplies) { 0 } else { @pattern.count }
  supplies[@supply].price.units + cut_pieces * cutting_fee.units
}
