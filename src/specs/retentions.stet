// The terms for which chains the retentions allow. With none, only the caps limit a chain.
part of retentions

pub spec fn Retentions.are_for(self, links: [Link]) -> Bool {
  links.size <= @above.size
    and (every amount in @above { amount >= -money.max_amount })
    and links.size <= @repayable.size
    and every link in links { 0 <= link.paid <= link.cap }
}

pub spec fn is_reached(retentions: Retentions?, position: Int) -> Bool {
  if retentions is some(it) { (it.above.get(position) else 0) >= 0 }
}

pub spec fn may_pay_first(
  retentions: Retentions?,
  link: Link,
  position: Int,
  amount: Money,
) -> Bool {
  if retentions is some(it) and it.purpose == :to_be_repaid {
    link.paid + amount <= (it.repayable.get(position) else 0)
  }
}

// No link that may be used leads from a start or the group to anyone outside it, or to an end.
pub spec fn is_closed(
  group: [Bool],
  links: [Link],
  retentions: Retentions?,
  is_start: [Bool],
  is_end: [Bool],
) -> Bool {
  group.size >= is_start.size == is_end.size
    and chains.are_among(links, is_start.size)
    and every i, link in links {
      may_start = is_start[link.covered] and may_pay_first(retentions, link, i, 0.01)
      if (group[link.covered] or may_start) and link.paid < link.cap and is_reached(retentions, i) {
        group[link.indemnitor] and not is_end[link.indemnitor]
      }
    }
}

// The chain leads from a start to an end, and the retentions let at least a cent pass along it.
pub spec fn is_allowed(
  chain: Chain,
  links: [Link],
  retentions: Retentions?,
  is_start: [Bool],
  is_end: [Bool],
) -> Bool {
  chain.runs_along(links)
    and chain.steps.size > 0
    and is_start.get(chain.start) == true
    and is_end.get(chain.end) == true
    and (every step in chain.steps { is_reached(retentions, step) })
    and may_pay_first(retentions, links[chain.steps[0]], chain.steps[0], 0.01)
    and ((chain.covers_nobody_twice(links) and chain.passes_no_end(links, is_end))
      or (retentions is some(it) and it.purpose == :to_be_repaid))
}

pub spec fn may_carry(chain: Chain, amount: Money, links: [Link], retentions: Retentions?) -> Bool {
  amount > 0
    and chain.steps.size > 0
    and (every step in chain.steps {
      step < links.size and amount <= links[step].cap - links[step].paid
    })
    and may_pay_first(retentions, links[chain.steps[0]], chain.steps[0], amount)
}
