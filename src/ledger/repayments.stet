// Takes turns until the indemnitors have repaid all that they can.
part of ledger

// The order of repayments is approximate if any were made in a pass.
pub type Order = exact | approximate

// Has indemnitors repay the companies that they cover. What an indemnitor pays in one turn is its
// own cost in the next, so it may be repaid too.
pub fn Ledger.repay(edit self) -> Order {
  claim terminates
  claim never panics
  claim @has_terms_of(old self)
  claim every i in 0..@purses.size { @paid_out(i) == (old self).paid_out(i) }
  claim @stays_exhausted(old self, :to_pay_a_bill)
  claim if (old self).is_sound() { @is_sound() }
  claim @only_uses_links_for(:to_be_repaid, old self)
  claim @has_repaid_all_it_can()

  @repay_within(@turn_limit())
}

// A link is opened once it or one below it has had a turn. Whenever the limit is spent, the links
// that have been opened are settled in passes, whose number is at most quadratic.
fn Ledger.repay_within(edit self, turn_limit: TurnLimit) -> Order {
  claim terminates
  claim never panics
  claim @only_repays_since(old self) and @has_repaid_all_it_can()

  // Unless a cost is held back, a company that could be repaid it passes it on in the same turn.
  looks_for_rounds = may_hold_back(@links)
  var limit = turn_limit, opened: Size = 0, marks = List<Mark>(), order = Order.exact
  loop {
    decreases cents_of_room(@links)
    invariant @only_repays_since(old self) and @has_passed(marks, opened)

    var costs = @purses.map(purse => purse.cost)
    pace: Pace = if limit.is_spent() { :pass(opened) } else { :single_turn }
    open = @take_turn(edit costs, :to_be_repaid, pace) else return order
    if open > opened {
      opened = open
      limit.start_next_link()
      marks.clear()
    } else if pace is :single_turn {
      limit.count_turn()
      if looks_for_rounds { @skip_rounds(edit marks, open, opened) }
    } else {
      order = :approximate
    }
  }
}
