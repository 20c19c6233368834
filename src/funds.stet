// Deals with one bill from start to finish, and says what it leaves for the next.
import ./bills { Bill, Collection }
import ./chains { Link }
import ./circles
import ./ledger { Ledger, Order, Purse, backers_can_be_ranked, nothing_exceeds_the_total }
import ../money { Money }

// The means, caps and retentions that there are to pay a bill with. Both lists of links have an
// entry for each indemnity, in priority order.
pub data Funds {
  purses: List<Purse>,
  standing: List<Link>,  // what the set-offs left
  set_off: List<Link>,
}

pub spec fn Funds.are_unused(self) -> Bool {
  @standing.size == @set_off.size
    and chains.are_among(@standing, @purses.size)
    and chains.are_among(@set_off, @purses.size)
    and (every purse in @purses { 0 <= purse.cost <= purse.limit })
    and (every link in @standing { link.is_unused() })
    and every link in @set_off { link.is_unused() }
}

pub data Division {
  collection: Collection,
  billed: ProofOnly<Ledger>,  // the ledger before any repayments
  ledger: Ledger,             // what each company and each link paid of this bill alone
  order: Order,
  left: Funds,
}

// The ledger started with these funds, and what it didn't use is left.
pub spec fn Division.draws_on(self, funds: Funds, applies: [Bool]) -> Bool {
  count = applies.size
  @ledger.standing_count == funds.standing.size == funds.set_off.size == count
    and @left.standing.size == @left.set_off.size == count
    and @ledger.links.size == 2 * count
    and @ledger.purses.size == funds.purses.size == @left.purses.size == @collection.paid.size
    and (every i, purse in @ledger.purses {
      purse.limit == funds.purses[i].limit == purse.cost + @left.purses[i].limit
        and @left.purses[i].cost == 0 <= @collection.paid[i]
        and @ledger.paid_out(i) == (funds.purses[i].cost + @collection.paid[i]).units
    })
    and every i in 0..count {
      is_drawn_on(funds.standing[i], applies[i], @ledger.links[i], @left.standing[i], @ledger)
        and is_drawn_on(
          funds.set_off[i],
          applies[i],
          @ledger.links[count + i],
          @left.set_off[i],
          @ledger,
        )
    }
}

spec fn is_drawn_on(link: Link, applies: Bool, used: Link, left: Link, ledger: Ledger) -> Bool {
  outlay = if applies { ledger.outlay(link.covered) } else { Money(0) }
  used.covered == left.covered == link.covered
    and used.indemnitor == left.indemnitor == link.indemnitor
    and used.cap == (if applies { link.cap } else { Money(0) })
    and used.is_circular == link.is_circular
    and left.is_circular == link.is_circular
    and used.retention == link.retention
    and left.cap == link.cap - used.paid
    and left.retention == max(link.retention - outlay, 0)
}

pub spec fn Division.only_repays_under_what_stands(self) -> Bool {
  opaque
  @ledger.has_terms_of(@billed)
    and @ledger.only_uses_links_for(:to_be_repaid, @billed)
    and every i, purse in @billed.purses {
      @billed.paid_out(i) <= (purse.cost + (@collection.paid.get(i) else 0)).units
    }
}

// Collects the bill, and then has the indemnitors repay what it cost. `applies` says which of the
// indemnities apply to it. Each bill has a ledger of its own, so a cost never turns into a cost of
// the other.
pub fn Funds.divide(self, bill: Bill, applies: [Bool]) -> Division {
  proved require @are_unused() and applies.size == @standing.size and bill.is_for(@purses.size)
  claim terminates
  claim never panics
  claim result.draws_on(self, applies) and result.left.are_unused()
  claim result.ledger.is_sound() and result.ledger.has_repaid_all_it_can()
  claim result.only_repays_under_what_stands()
  claim bill.is_collected(result.collection, result.ledger)

  var ledger = Ledger(@purses, chains.only(@standing, applies), chains.only(@set_off, applies))
  collection = bill.collect(edit ledger)
  spec billed = ledger
  order = ledger.repay()

  (standing, set_off) = ledger.links_left()
  left = Funds {
    purses: ledger.purses_left(),
    standing: replace_where(applies, @standing, standing),
    set_off: replace_where(applies, @set_off, set_off),
  }

  Division { collection, billed: proof_only(billed), ledger, order, left }
}

// A bill uses up neither the cap nor the retention of an indemnity that doesn't apply to it.
fn replace_where(applies: [Bool], links: [Link], left: [Link]) -> List<Link> {
  proved require applies.size == links.size == left.size
  claim never panics

  List.filled_by(links.size, i => if applies[i] { left[i] } else { links[i] })
}

// `links` have no circle, and at least the caps that the ledger started with.
pub proof fn division_is_within_limits(
  division: Division,
  funds: Funds,
  applies: [Bool],
  links: [Link],
) {
  spec ledger = division.ledger
  spec total = funds.purses.sum(purse => purse.cost) + division.collection.paid.sum()

  require funds.are_unused() and division.draws_on(funds, applies)
  require ledger.is_sound() and total <= money.max_amount
  require circles.has_no_circle(links, funds.purses.size) and links.size == applies.size
  require circles.only_returns_along_circles(links, applies, funds.purses.size)
  require every i, link in funds.standing {
    link.covered == links[i].covered
      and link.indemnitor == links[i].indemnitor
      and link.is_circular == links[i].is_circular
      and link.covered == funds.set_off[i].covered
      and link.indemnitor == funds.set_off[i].indemnitor
      and links[i].cap >= if applies[i] { link.cap } else { Money(0) }
  }

  claim ledger.can_be_ranked()
  claim ledger.is_within(money.max_amount) and ledger.keeps_to_retentions()

  backers_can_be_ranked(ledger, links, applies)
  nothing_exceeds_the_total(ledger, total)
}
