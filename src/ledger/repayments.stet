// Takes turns until the indemnitors have repaid all that they can.
part of ledger

// The order of repayments is approximate if any turns were taken together.
pub type Order = exact | approximate

// Has indemnitors repay the companies that they cover. What an indemnitor pays in one turn is its
// own cost in the next, so it may be repaid too.
//
// One turn can set off so many among the higher priorities that their number doubles with each
// company in a line. So after `single_turns` of those, and whatever is left of the `extra_turns`,
// the indemnities that have been opened take their turns together. That settles them in a number
// of turns that's at most quadratic, since companies then relay costs past the floors too. Rounds
// that are skipped take no turns.
pub fn Ledger.repay(edit self, single_turns: Size = 1_000, extra_turns: Size = 0) -> Order {
  claim terminates
  claim never panics
  claim @has_terms_of(old self)
  claim every i in 0..@purses.size { @paid_out(i) == (old self).paid_out(i) }
  claim @stays_exhausted(old self, :to_pay_a_bill)
  claim if (old self).is_sound() { @is_sound() }
  claim @only_uses_links_for(:to_be_repaid, old self)
  claim @has_repaid_all_it_can()

  // Unless a cost is held back, a company that could be repaid it passes it on in the same turn.
  looks_for_rounds = may_hold_back(@links)
  var opened: Size = 0, turns_left = single_turns, extra_left = extra_turns
  var marks = List<Mark>(), order = Order.exact
  loop {
    decreases cents_of_room(@links)
    invariant @only_repays_since(old self) and @has_passed(marks, opened)

    var costs = @purses.map(purse => purse.cost)
    together = if turns_left == 0 and extra_left == 0 { opened } else { 0 }
    open = @take_turn(edit costs, :to_be_repaid, together) else return order
    if open > opened {
      opened = open
      turns_left = single_turns
      marks.clear()
    } else if turns_left > 0 or extra_left > 0 {
      if turns_left > 0 { turns_left -= 1 } else { extra_left -= 1 }
      if looks_for_rounds { @skip_rounds(edit marks, open, opened) }
    } else {
      order = :approximate
    }
  }
}

// There's one for each indemnity, so that a long list alone doesn't bend the order. Rounds that
// differ can't be skipped, so they get about a second's worth, going by what a turn has to read.
pub fn Ledger.extra_turns(self) -> Size {
  claim never panics

  @standing_count
    + if may_hold_back(@links) { 10_000_000 / (@purses.size + @links.size) } else { 0 }
}
