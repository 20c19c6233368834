// Why nothing that the damages are divided by depends on the defense costs.
part of joint_bill

spec fn Outcome.shows_damages(self, damages: Division) -> Bool {
  opaque
  links = damages.ledger.links
  count = @indemnities.size
  @uncollected_damages == damages.collection.uncollected
    and @accounts.map(it => it.to_claimant) == damages.collection.paid
    and @accounts.map(it => it.damages_cost) == damages.ledger.purses.map(purse => purse.cost)
    and links.size == 2 * count
    and every i, each in @indemnities {
      each.paid_for_damages == links[i].paid + links[count + i].paid
    }
}

proof fn cover_ignores_defense_costs(case: Case, other: Case) {
  require case.is_valid() and other == Case { ..case, defense_costs: other.defense_costs }
  claim Cover.of(case) == Cover.of(other)
}

proof fn judgment_ignores_defense_costs(case: Case, other: Case) {
  require case.has_consistent_amounts() and other.has_consistent_amounts()
  require other == Case { ..case, defense_costs: other.defense_costs }
  claim shares.judgment(case).bill == shares.judgment(other).bill
}
