// Finds the chains that the retentions allow, and says how much may pass along one.
part specs/retentions, proofs/stand_in

import ./chains { Chain, Link, Purpose }
import ../money { Money }

// Where the retentions stand during a turn. The lists have an entry for each link.
pub data Retentions {
  purpose: Purpose,
  // How far its covered company's outlay is above the retention. It's negative until that's
  // reached.
  above: List<Money>,
  // The same as the turn began, plus what has since passed through the link.
  repayable: List<Money>,
}

pub fn Retentions.new(purpose: Purpose, take above: List<Money>) -> Retentions {
  Retentions { purpose, repayable: above, above }
}

// The amount has been paid along the chain, and has left the outlays this far `above`. Only the
// first link repaid its covered company, so the others may repay theirs as much as before.
pub fn Retentions.after(
  take self,
  chain: Chain,
  amount: Money,
  take above: List<Money>,
) -> Retentions {
  proved require @repayable.size == above.size
  proved require amount > 0 and every step in chain.steps { (above.get(step) else -1) >= 0 }
  claim never panics
  claim result.above == old above and result.purpose == old @purpose
  claim result.repayable.size == (old @repayable).size
    and every i, most in result.repayable { most <= max((old @repayable)[i], result.above[i]) }

  @above = above
  for at, step in chain.steps {
    if at > 0 {
      @repayable[step] = min(@repayable[step], @above[step] - amount) + amount
    }
  }

  self
}

// The link has room, and its retention has been reached.
pub fn Retentions.is_usable(self, link: Link, position: Size) -> Bool {
  @above[position] >= 0 and link.paid < link.cap
}

// Being repaid adds nothing to a company's outlay, so a repayment's first link can only pay for
// what has been laid out already.
pub fn Retentions.may_come_first(self, link: Link, position: Size) -> Bool {
  @purpose == :to_pay_a_bill or link.paid < @repayable[position]
}

// This stops at the cent that reaches another retention, since a better chain may then take over.
pub fn Retentions.room(self, chain: Chain, links: [Link]) -> Money {
  proved require @are_for(links) and may_carry(chain, 0.01, links, self)
  claim never panics
  claim may_carry(chain, result, links, self)

  var room = chain.room(links)
  first = chain.steps[0]
  if @purpose == :to_be_repaid { room = min(room, @repayable[first] - links[first].paid) }
  for i, link in links {
    if @above[i] < 0 and link.room() > 0 and @adds_to_outlay(chain, links, link.covered) {
      room = min(room, -@above[i])
    }
  }

  room
}

// The company passes on what it gets from the chain.
fn Retentions.adds_to_outlay(self, chain: Chain, links: [Link], company: Size) -> Bool {
  if company == chain.start { return @purpose == :to_pay_a_bill }
  chain.steps.any(step => links[step].covered == company)
}

// Finds a chain as `chains.find` does, among those that the retentions allow.
pub fn Retentions.find_chain(self, links: [Link], is_start: [Bool], is_end: [Bool]) -> Chain? {
  proved require is_start.size == is_end.size and chains.are_among(links, is_start.size)
  proved require @are_for(links)
  claim terminates
  claim if result is some(chain) { is_allowed(chain, links, self, is_start, is_end) }
  claim if result is none {
    any group: List<Bool> { is_closed(group, links, self, is_start, is_end) }
  }

  // A link that can't come first can still come later, since what passes through its covered
  // company is new outlay. So the search has to arrive at that company like any other, and a
  // stand-in starts the rest of its links.
  stand_in = is_start.size
  var starts = is_start + [true]
  for i, link in links {
    invariant @keeps_starts(starts, is_start) and @lets_start(starts, links, i)

    if @is_usable(link, i) and not @may_come_first(link, i) { starts[link.covered] = false }
  }

  searched = List.filled_by(links.size, i => {
    link = links[i]
    is_moved = is_start[link.covered] and not starts[link.covered] and @may_come_first(link, i)
    Link {
      ..link,
      covered: if is_moved { stand_in } else { link.covered },
      cap: if @above[i] < 0 { link.paid } else { link.cap },
    }
  })

  ends = is_end + [false]
  found = chains.find(searched, starts, ends) else {
    proof dead_end_is_closed(self, links, is_start, is_end, searched, starts, ends)
    return none
  }

  proof found_chain_is_allowed(self, links, is_start, is_end, searched, starts, ends, found)
  Chain { ..found, start: links[found.steps[0]].covered }
}
