// Why the accounts, the indemnities and the list of who pays whom agree.
part of joint_bill

spec fn lists(listed: [Payment], accounts: [Account], indemnities: [IndemnityResult]) -> Bool {
  opaque
  lines = accounts.map(account => account.claimant_line())
    + accounts.map(account => account.counsel_line())
    + indemnities.map(each => each.line())
  listed == lines.filter(payment => payment.amount != 0)
}

// Any total of the listed payments can be read from the accounts and the indemnities instead.
proof fn total_of_lines(outcome: Outcome, counts: fn(Name, Payee) -> Bool) {
  require lists(outcome.payments, outcome.accounts, outcome.indemnities)
  claim outcome.payments.sum(it => if counts(it.from, it.to) { it.amount } else { Money(0) })
    == outcome.accounts.sum(it => if counts(it.name, :claimant) {
      it.to_claimant
    } else {
      Money(0)
    })
      + outcome.accounts.sum(it => if counts(it.name, :defense_counsel) {
        it.to_counsel
      } else {
        Money(0)
      })
      + outcome.indemnities.sum(it => if counts(it.terms.indemnitor, :company(it.terms.covers)) {
        it.paid
      } else {
        Money(0)
      })

  a = outcome.accounts.map(account => account.claimant_line())
  b = outcome.accounts.map(account => account.counsel_line())
  c = outcome.indemnities.map(each => each.line())
  prove outcome.payments.sum(it => if counts(it.from, it.to) { it.amount } else { Money(0) })
    == (a + b + c).sum(it => if counts(it.from, it.to) { it.amount } else { Money(0) })
}

proof fn creditors_get_what_accounts_show(outcome: Outcome) {
  require lists(outcome.payments, outcome.accounts, outcome.indemnities)
  claim received(outcome.payments, :claimant) == outcome.accounts.sum(it => it.to_claimant) by {
    total_of_lines(outcome, (_, to) => to == :claimant)
  }

  claim received(outcome.payments, :defense_counsel)
      == outcome.accounts.sum(it => it.to_counsel) by {
    total_of_lines(outcome, (_, to) => to == :defense_counsel)
  }
}

proof fn lines_between(outcome: Outcome, payer: Name, payee: Name) {
  require lists(outcome.payments, outcome.accounts, outcome.indemnities)
  claim paid_to(outcome.payments, payer, :company(payee))
    == guarantees.indemnified(outcome.indemnities, payer, payee)

  total_of_lines(outcome, (from, to) => from == payer and to == :company(payee))
}

proof fn one_account_has_the_name(accounts: [Account], at: Int, amount: fn(Account) -> Money) {
  require 0 <= at < accounts.size
  require every i, account in accounts { i == at or account.name != accounts[at].name }
  claim accounts.sum(it => if it.name == accounts[at].name { amount(it) } else { Money(0) })
    == amount(accounts[at])
}

// Any total of the indemnities can be read from their two parts instead.
proof fn total_of_parts(
  results: [IndemnityResult],
  links: [Link],
  of_whole: fn(IndemnityResult) -> Money,
  of_part: fn(Link) -> Money,
) {
  require links.size == 2 * results.size
  require every i, each in results {
    of_whole(each) == of_part(links[i]) + of_part(links[results.size + i])
  }

  claim results.sum(each => of_whole(each)) == links.sum(link => of_part(link))

  count = results.size
  prove every n in 0..=count {
    results[..n].sum(each => of_whole(each))
      == links[..n].sum(link => of_part(link)) + links[count..count + n].sum(link => of_part(link))
  }
}

proof fn indemnities_of_company(
  bill: BillKind,
  results: [IndemnityResult],
  case: Case,
  links: [Link],
  at: Int,
  name: Name,
) {
  require case.has_distinct_names() and show_links(bill, results, case, links)
  require 0 <= at < case.companies.size and name == case.companies[at].name
  claim paid_by(links, at)
    == results.sum(it => if it.terms.indemnitor == name { paid_for(bill, it) } else { Money(0) })
  claim received_by(links, at)
    == results.sum(it => if it.terms.covers == name { paid_for(bill, it) } else { Money(0) })

  total_of_parts(
    results,
    links,
    it => if it.terms.indemnitor == name { paid_for(bill, it) } else { Money(0) },
    link => if link.indemnitor == at { link.paid } else { Money(0) },
  )
  total_of_parts(
    results,
    links,
    it => if it.terms.covers == name { paid_for(bill, it) } else { Money(0) },
    link => if link.covered == at { link.paid } else { Money(0) },
  )
}

proof fn totals_of_company(
  results: [IndemnityResult],
  case: Case,
  books: Books,
  at: Int,
  name: Name,
) {
  require case.has_distinct_names()
    and 0 <= at < case.companies.size
    and name == case.companies[at].name
  require show_links(:damages, results, case, books.damages.links)
  require show_links(:defense_costs, results, case, books.defense.links)
  require every each in results { each.paid == each.paid_for_damages + each.paid_for_defense }
  claim paid_by(books.damages.links, at) + paid_by(books.defense.links, at)
    == results.sum(it => if it.terms.indemnitor == name { it.paid } else { Money(0) })
  claim received_by(books.damages.links, at) + received_by(books.defense.links, at)
    == results.sum(it => if it.terms.covers == name { it.paid } else { Money(0) })

  indemnities_of_company(:damages, results, case, books.damages.links, at, name)
  indemnities_of_company(:defense_costs, results, case, books.defense.links, at, name)
}

proof fn lines_of_company(outcome: Outcome, case: Case, books: Books, at: Int) {
  require outcome.shows(case, books) and 0 <= at < outcome.accounts.size
  require lists(outcome.payments, outcome.accounts, outcome.indemnities)
  claim guarantees.totals_its_lines(outcome.accounts[at], outcome.payments)

  account = outcome.accounts[at]
  name = account.name
  prove every i, company in case.companies { (company.name == name) == (i == at) }
  totals_of_company(outcome.indemnities, case, books, at, name)
  one_account_has_the_name(outcome.accounts, at, it => it.to_claimant)
  one_account_has_the_name(outcome.accounts, at, it => it.to_counsel)
  prove account.to_claimant == paid_to(outcome.payments, name, :claimant) by {
    total_of_lines(outcome, (from, to) => from == name and to == :claimant)
  }

  prove account.to_counsel == paid_to(outcome.payments, name, :defense_counsel) by {
    total_of_lines(outcome, (from, to) => from == name and to == :defense_counsel)
  }

  prove account.to_claimant + account.to_counsel + account.indemnity_paid
      == paid(outcome.payments, name) by {
    total_of_lines(outcome, (from, _) => from == name)
  }

  prove account.indemnity_received == received(outcome.payments, :company(name)) by {
    total_of_lines(outcome, (_, to) => to == :company(name))
  }
}

proof fn payments_agree(outcome: Outcome, case: Case, books: Books) {
  require outcome.shows(case, books)
  require lists(outcome.payments, outcome.accounts, outcome.indemnities)
  claim guarantees.accounts_match_payments(case, outcome)
  claim guarantees.indemnities_match_payments(outcome)
  claim guarantees.keeps_to_means(case, outcome)

  prove every i, account in outcome.accounts {
    guarantees.totals_its_lines(account, outcome.payments)
      and account.total_cost
        == (account.settlement else 0) + guarantees.net_paid(outcome.payments, account.name)
  } by {
    lines_of_company(outcome, case, books, i)
    outlay_of_company(:damages, outcome, case, books.damages, i)
    outlay_of_company(:defense_costs, outcome, case, books.defense, i)
  }

  prove every from: Name, to: Name {
    paid_to(outcome.payments, from, :company(to))
      == guarantees.indemnified(outcome.indemnities, from, to)
  } by {
    lines_between(outcome, from, to)
  }

  only_companies_pay(outcome, case, books)
}

proof fn only_companies_pay(outcome: Outcome, case: Case, books: Books) {
  require outcome.shows(case, books)
  require lists(outcome.payments, outcome.accounts, outcome.indemnities)
  claim every payment in outcome.payments { payment.amount > 0 and case.has_company(payment.from) }

  unfold lists(outcome.payments, outcome.accounts, outcome.indemnities)
  prove every it in outcome.accounts {
    case.has_company(it.name) and it.to_claimant >= 0 and it.to_counsel >= 0
  }
}
