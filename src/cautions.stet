// Decides who is named in the lines at the end of the report, which point out what the forecast
// left out or may have got wrong.
import ./forecast { Supply }
import ./supplies { Inventory, LineTotals }

// These are in the order that they're printed.
pub type Caution =
  | no_usage
  | unknown_code
  | weeks_left_out
  | out_of_stock_and_on_order
  | long_lead_time
  | overpromised

// Returns the codes or the order lines that the caution applies to, in a forecast of `days` days.
pub fn Caution.names(self, inventory: Inventory, days: Int) -> List<Text> {
  match self {
    :no_usage => codes_where(inventory, supply => not has_demand(supply))
    :unknown_code => inventory.unknown_codes
    :weeks_left_out => codes_where(inventory, supply => supply.has_weeks_left_out)
    :out_of_stock_and_on_order => codes_where(inventory, may_be_unused_for_lack_of_stock)
    :long_lead_time => codes_where(inventory, supply => may_be_too_late_to_order(supply, days))
    :overpromised => overpromised_lines(inventory)
  }
}

fn codes_where(inventory: Inventory, is_named: fn(Supply) -> Bool) -> List<Text> {
  inventory.supplies.filter(is_named).map(supply => copy supply.code)
}

fn has_demand(supply: Supply) -> Bool { supply.needs.any(need => need > 0) }

fn may_be_unused_for_lack_of_stock(supply: Supply) -> Bool {
  is_out_of_stock = supply.lots.all(lot => lot.left == 0 or lot.expires < 0)
  not has_demand(supply) and is_out_of_stock and not supply.incoming.is_empty()
}

// An order that's placed today would come after the forecast's last day.
fn may_be_too_late_to_order(supply: Supply, days: Int) -> Bool {
  has_demand(supply) and supply.lead_days is some(lead) and lead >= days
}

fn is_overpromised(line: LineTotals) -> Bool {
  line.listed is some(listed) and listed > line.ordered - line.delivered
}

fn overpromised_lines(inventory: Inventory) -> List<Text> {
  var named = inventory.lines.filter(is_overpromised)
  named.sort_with((a, b) => a.id < b.id)
  named.map(line => "{line.id}")
}
