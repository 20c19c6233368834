// Deals with one bill from start to finish, and says what it leaves for the next.
import ./bills { Bill, Collection }
import ./chains { Link }
import ./ledger { Ledger, Purse }
import ../money { Money }

// The means, caps and retentions that there are to pay a bill with. Both lists of links have an
// entry for each indemnity, in priority order.
pub data Funds {
  purses: List<Purse>,
  standing: List<Link>,  // what the set-offs left
  set_off: List<Link>,
}

pub data Division {
  collection: Collection,
  ledger: Ledger,  // what each company and each link paid of this bill alone
  left: Funds,
}

// Collects the bill, and then has the indemnitors repay what it cost. `applies` says which of the
// indemnities apply to it. Each bill has a ledger of its own, so a cost never turns into a cost of
// the other.
pub fn Funds.divide(self, bill: Bill, applies: [Bool]) -> Division {
  var ledger = Ledger(@purses, chains.only(@standing, applies), chains.only(@set_off, applies))
  collection = bill.collect(edit ledger)
  ledger.repay()

  count = @standing.size
  above = ledger.above_retentions()
  left = Funds {
    purses: ledger.purses.map(purse => Purse { limit: purse.spare(), cost: 0 }),
    standing: links_left(@standing, applies, ledger.links[..count], above[..count]),
    set_off: links_left(@set_off, applies, ledger.links[count..], above[count..]),
  }

  Division { collection, ledger, left }
}

fn links_left(links: [Link], applies: [Bool], used: [Link], above: [Money]) -> List<Link> {
  List.filled_by(links.size, i => {
    if not applies[i] { return links[i] }
    Link { ..links[i], cap: used[i].room(), retention: max(-above[i], 0) }
  })
}
