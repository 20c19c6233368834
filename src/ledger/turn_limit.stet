// One link's turn can lead to so many among the higher priorities that their number doubles with
// each company in a line. So they're limited, by counts that are the same on every machine.
part of ledger

// How many further turns each link may lead to, before they come out of the bill's extra turns.
const turns_per_link = 1_000

// A turn reads every purse and link, and this many of those take about a second.
const reads_per_second = 10_000_000

type TurnLimit {
  per_link: Size,
  left_for_link: Size,  // for the link that was opened last
  extra: Size,          // left for the whole bill
}

fn TurnLimit.new(per_link: Size, extra: Size) -> TurnLimit {
  TurnLimit { per_link, left_for_link: per_link, extra }
}

// There's an extra turn for each indemnity, so that a long list alone doesn't bend the order. A
// cost that's held back may take rounds that can't be skipped, so those get a second's worth more.
fn Ledger.turn_limit(self) -> TurnLimit {
  claim never panics

  reads_per_turn = @purses.size + @links.size
  for_rounds = if may_hold_back(@links) { reads_per_second / reads_per_turn } else { 0 }
  TurnLimit(per_link: turns_per_link, extra: @standing_count + for_rounds)
}

fn TurnLimit.is_spent(self) -> Bool { @left_for_link == 0 and @extra == 0 }

fn TurnLimit.start_next_link(edit self) { @left_for_link = @per_link }

fn TurnLimit.count_turn(edit self) {
  proved require not @is_spent()

  if @left_for_link > 0 { @left_for_link -= 1 } else { @extra -= 1 }
}
