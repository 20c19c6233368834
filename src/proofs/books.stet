// Why the outcome shows each bill's ledger, and so keeps to the caps and retentions.
part of joint_bill

spec data Books { damages: Ledger, defense: Ledger }

spec fn Books.ledger(self, bill: BillKind) -> Ledger {
  if bill == :damages { @damages } else { @defense }
}

proof fn both_bills_are_within_limits(
  case: Case,
  cover: Cover,
  damages: Division,
  defense: Division,
) {
  spec for_damages = cover.indemnities.map(terms => applies(terms, :damages))
  spec for_defense = cover.indemnities.map(terms => applies(terms, :defense_costs))

  require cover.has_funds_of(case) and cover.sets_off_every_circle()
  require damages.draws_on(cover.funds, for_damages) and damages.ledger.is_sound()
  require damages.left.are_unused()
  require defense.draws_on(damages.left, for_defense) and defense.ledger.is_sound()
  require case.settlements_total() + damages.collection.paid.sum() <= money.max_amount
  require defense.collection.paid.sum() <= money.max_amount

  claim damages.ledger.can_be_ranked() and defense.ledger.can_be_ranked()
  claim damages.ledger.is_within(money.max_amount) and damages.ledger.keeps_to_retentions()
  claim defense.ledger.is_within(money.max_amount) and defense.ledger.keeps_to_retentions()

  links = cover.funds.standing
  prove cover.funds.purses.sum(purse => purse.cost) == case.settlements_total()
  division_is_within_limits(
    damages,
    cover.funds,
    for_damages,
    for_bill(:damages, links, cover.indemnities),
  )
  division_is_within_limits(
    defense,
    damages.left,
    for_defense,
    for_bill(:defense_costs, links, cover.indemnities),
  )
}

spec fn show_links(bill: BillKind, results: [IndemnityResult], case: Case, links: [Link]) -> Bool {
  links.size == 2 * results.size and every i, each in results {
    set_off = links[results.size + i]
    is_link_for(links[i], case, each.terms)
      and set_off.covered == links[i].covered
      and set_off.indemnitor == links[i].indemnitor
      and paid_for(bill, each) == links[i].paid + set_off.paid
  }
}

spec fn Outcome.shows_bill(self, bill: BillKind, case: Case, ledger: Ledger) -> Bool {
  case.has_distinct_names()
    and show_links(bill, @indemnities, case, ledger.links)
    and ledger.standing_count == @indemnities.size
    and @accounts.size == case.companies.size == ledger.purses.size
    and every i, account in @accounts {
      account.name == case.companies[i].name
        and cost_of(bill, account) == ledger.purses[i].cost
        and paid_out_for(bill, account).units == ledger.paid_out(i) >= 0
    }
}

spec fn Outcome.shows(self, case: Case, books: Books) -> Bool {
  damages = books.damages
  defense = books.defense
  @shows_bill(:damages, case, damages)
    and @shows_bill(:defense_costs, case, defense)
    and (every i, each in @indemnities {
      set_off = @indemnities.size + i
      each.paid == each.paid_for_damages + each.paid_for_defense
        and each.paid_despite_set_off == damages.links[set_off].paid + defense.links[set_off].paid
    })
    and every i, company in case.companies {
      account = @accounts[i]
      account.fault == company.fault
        and account.settlement == company.settlement
        and account.to_claimant >= 0
        and account.indemnity_paid == paid_by(damages.links, i) + paid_by(defense.links, i)
        and account.indemnity_received
          == received_by(damages.links, i) + received_by(defense.links, i)
        and account.total_cost == account.damages_cost + account.defense_cost
        and damages.purses[i].limit
          == (company.settlement else Money(0)) + (company.means else money.unlimited)
        and defense.purses[i].limit == damages.purses[i].limit - account.damages_cost
    }
}

// In each ledger, the link at this position is a part of the indemnity that had this cap at first.
spec fn Books.has_part(self, position: Int, terms: Indemnity, cap: Money) -> Bool {
  first = @damages.links.get(position) else return false
  second = @defense.links.get(position) else return false
  outlay = if applies(terms, :damages) { @damages.outlay(first.covered) } else { Money(0) }
  cap >= 0
    and first.covered == second.covered
    and first.cap == (if applies(terms, :damages) { cap } else { Money(0) })
    and second.cap == (if applies(terms, :defense_costs) { cap - first.paid } else { Money(0) })
    and first.retention == terms.retention
    and second.retention == max(terms.retention - outlay, 0)
}

spec fn Books.has_terms(self, position: Int, each: IndemnityResult, set_offs: [SetOff]) -> Bool {
  terms = each.terms
  standing = guarantees.cap_left(terms, position, set_offs)
  set_off = (terms.cap else money.unlimited) - standing
  last = @defense.links.get(position) else return false
  outlay = if applies(terms, :defense_costs) { @defense.outlay(last.covered) } else { Money(0) }
  @has_part(position, terms, standing)
    and @has_part(@damages.standing_count + position, terms, set_off)
    and (terms.retention == 0 or set_off == 0)
    and each.retention_unmet == max(last.retention - outlay, 0)
}

spec fn Outcome.shows_terms(self, books: Books, set_offs: [SetOff]) -> Bool {
  every i, each in @indemnities { books.has_terms(i, each, set_offs) }
}

spec fn Outcome.paid_out(self, bill: BillKind) -> Money {
  @accounts.sum(it => paid_out_for(bill, it))
}

proof fn ledger_is_within_the_bill(bill: BillKind, outcome: Outcome, case: Case, ledger: Ledger) {
  require outcome.shows_bill(bill, case, ledger) and ledger.is_sound()
  require ledger.can_be_ranked()

  spec total = outcome.paid_out(bill)

  claim ledger.is_within(total) and outcome.accounts.sum(it => cost_of(bill, it)) == total

  nothing_exceeds_the_total(ledger, total)
}

proof fn outlay_of_company(bill: BillKind, outcome: Outcome, case: Case, ledger: Ledger, at: Int) {
  require outcome.shows_bill(bill, case, ledger) and 0 <= at < outcome.accounts.size

  spec account = outcome.accounts[at]

  claim guarantees.outlay(bill, account.name, outcome) == ledger.outlay(at)
  claim guarantees.receipts(bill, account.name, outcome) == received_by(ledger.links, at) >= 0
  claim ledger.outlay(at) == paid_out_for(bill, account) + paid_by(ledger.links, at)

  indemnities_of_company(bill, outcome.indemnities, case, ledger.links, at, account.name)
}

// Both parts of an indemnity go to the same company.
proof fn outlay_under_indemnity(
  bill: BillKind,
  outcome: Outcome,
  case: Case,
  ledger: Ledger,
  at: Int,
) {
  require outcome.shows_bill(bill, case, ledger) and 0 <= at < outcome.indemnities.size

  spec each = outcome.indemnities[at]
  spec covered = ledger.links[at].covered

  claim guarantees.outlay(bill, each.terms.covers, outcome) == ledger.outlay(covered)
  claim 0 <= paid_for(bill, each) <= received_by(ledger.links, covered) <= ledger.outlay(covered)

  outlay_of_company(bill, outcome, case, ledger, covered)
}

proof fn bills_stay_apart(outcome: Outcome, case: Case, books: Books) {
  require outcome.shows(case, books)
  claim guarantees.keeps_bills_apart(outcome)

  prove every i, account in outcome.accounts, bill: BillKind {
    0
      <= cost_of(bill, account)
      == guarantees.outlay(bill, account.name, outcome)
        - guarantees.receipts(bill, account.name, outcome)
  } by {
    outlay_of_company(:damages, outcome, case, books.damages, i)
    outlay_of_company(:defense_costs, outcome, case, books.defense, i)
  }
}

proof fn no_indemnity_pays_within_its_retention(
  outcome: Outcome,
  case: Case,
  books: Books,
  set_offs: [SetOff],
) {
  require outcome.shows(case, books) and outcome.shows_terms(books, set_offs)
  require books.damages.keeps_to_retentions() and books.defense.keeps_to_retentions()
  claim guarantees.keeps_to_bills_and_retentions(outcome)

  prove every i, each in outcome.indemnities {
    guarantees.keeps_to_retention(:damages, each, outcome)
      and guarantees.keeps_to_retention(:defense_costs, each, outcome)
  } by {
    outlay_under_indemnity(:damages, outcome, case, books.damages, i)
    outlay_under_indemnity(:defense_costs, outcome, case, books.defense, i)
  }
}

proof fn no_money_is_created(outcome: Outcome, case: Case, books: Books, set_offs: [SetOff]) {
  spec for_damages = outcome.paid_out(:damages)
  spec for_defense = outcome.paid_out(:defense_costs)

  require outcome.shows(case, books) and outcome.shows_terms(books, set_offs)
  require lists(outcome.payments, outcome.accounts, outcome.indemnities)
  require books.damages.is_sound() and books.damages.can_be_ranked()
  require books.defense.is_sound() and books.defense.can_be_ranked()

  claim guarantees.creates_no_money(case, outcome)

  ledger_is_within_the_bill(:damages, outcome, case, books.damages)
  ledger_is_within_the_bill(:defense_costs, outcome, case, books.defense)
  creditors_get_what_accounts_show(outcome)
  prove outcome.accounts.sum(it => it.settlement else 0) == case.settlements_total()
  prove for_damages == case.settlements_total() + received(outcome.payments, :claimant)
  prove for_defense == received(outcome.payments, :defense_counsel)
  total = for_damages + for_defense
  prove every i, each in outcome.indemnities { each.paid <= total } by {
    outlay_under_indemnity(:damages, outcome, case, books.damages, i)
    outlay_under_indemnity(:defense_costs, outcome, case, books.defense, i)
  }
}

proof fn ledger_only_has_what_is_shown(
  bill: BillKind,
  outcome: Outcome,
  case: Case,
  books: Books,
  set_offs: [SetOff],
) {
  spec ledger = books.ledger(bill)

  require outcome.shows(case, books) and outcome.shows_terms(books, set_offs)

  claim if ledger.has_retentions() { guarantees.has_retentions(outcome) }
  claim if ledger.may_hold_back() { guarantees.may_hold_back(outcome) }
}
