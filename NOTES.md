# Notes

## Open questions
None.

## Rules that must always hold
1. Payments, settlement credits and the uncollected remainder equal the total, to the cent. That
   holds separately for the defense costs, and for the damages less the claimant's own share.
2. Nobody pays beyond their means.
3. No indemnity pays beyond its cap, counting both what the set-offs leave and what they set off.
4. Indemnities never create money: nobody gets back more than they paid, and no indemnity pays more
   than the companies paid out in all.
5. Circular indemnities are reported, and the calculation always ends.
6. A company that settled pays the claimant nothing more, and one that's only severally liable pays
   the claimant no more than its fault share.
7. Nothing is called uncollected while a company that's liable for it could still pay, from its
   own means or through indemnities that apply to that bill, have room under their caps as they were
   entered, and had their retentions reached by that bill's end.
8. What was set off only ever pays the claimant or defense counsel. It never repays a company what
   it paid from its own means.
9. No indemnity pays for a bill that it doesn't apply to, or more than the covered company's outlay
   above its retention.
10. The amount of the defense costs never changes who bears the damages.
11. The claimant's own share is its percentage of the damages, whatever anyone else can pay. It's
    never called uncollected.
12. No repayment is held back in a case with no retention.
13. However little a company has to spare, repayments follow priority order and the rule for
    circles, to the cent, or the outcome says that it's approximate. The other rules hold even then.

## Other rules
- Liability is joint and several, several, or joint only from a threshold of fault. A settlement is
  credited dollar for dollar, or as the settler's fault share.
- An indemnity covers a share that the covered company can't pay, so a share is only uncollectible
  once its indemnitors have paid what they can. A promise that only repays what was really paid
  can't be entered.
- When money is short, the claimant comes first, then companies that want their damages repaid, then
  defense counsel, then companies that want their defense costs repaid. So a low-priority indemnity
  that pays the claimant can use up means that a high-priority one would have repaid a company with,
  even if others would have paid the claimant in full. Likewise, every company's own share is
  covered before anyone's part of a shortfall.
- A company that settled doesn't share the defense costs, unless the case says that it does.
- Priorities don't give way so that the claimant collects more. Say A and B are severally liable and
  have no money. X covers A and then B, but can only afford one, and Y covers A last. X pays for A,
  and B's share is uncollected, though Y could have paid for A and X for B.
- An indemnity's turn ends early if its payment reaches a retention, and a higher priority can then
  pay without it. What a company pays during a turn can only be repaid in a later one, but what it
  paid earlier doesn't wait for that.
- The order of repayments bends where it would take too many turns, and the outcome is then
  approximate. Each indemnity may set off 1,000 further turns, not counting rounds that only repeat.
  Each bill has one extra turn for each indemnity, and about a second's worth more if it may hold
  repayments back. The limits are counts, so they're the same on every machine.
- Once those turns are used, the indemnity and those above it are settled in whole passes, each in
  priority order. A cost that arises in one pass then waits for the next, and a lower priority may
  take an indemnitor's last means first. A cost that should be held back may be repaid, if it passes
  through a company that bears more than is held back.
- Money that's paid despite a set-off reaches each company that it then passes through on its way to
  the claimant or counsel. It counts once for each, however many set-offs it passed. A repayment
  that passes through several circular indemnities stops at the highest of their givers' totals.
- Odd cents go to the shares that rounding cut the most, and then to the company listed first, with
  the claimant last. Each round of redistribution rounds again.
- The damages, defense costs and settlements may total at most 1,000,000,000,000,000, so that the
  arithmetic is exact. No other amount may be above that either.
- A case is refused if it has an unknown field, a fraction of a cent, two names that differ only in
  capitals or outer spaces, or defense costs that nobody shares. An indemnity has to spell its
  companies' names exactly.
- Names that only look alike, as with an invisible character, are different companies. The text
  report doesn't tell a company named "the claimant" or "defense counsel" from those, as the JSON
  does.
- A settlement of 0 releases the company. Settlements, in the text report, ends with a warning for
  each such company, in the case's order.
- A company with no fault pays no defense costs that are split by fault, even if it's said to share
  them.
- Dollar for dollar, settlements above the settlers' shares lower everyone else's share in
  proportion. Settlements below them leave a shortfall, which only the jointly liable make up.
- Settlements that total more than the damages less the claimant's own share are credited in
  proportion, up to that amount. Nothing is refunded.
- By fault share, the gap between a settlement and its credit is the claimant's own gain or loss. It
  shows under Settlements, and isn't counted in what the claimant can't recover.
- A company with no fault takes no part of a shortfall in the damages.
- In the bills that it applies to, an indemnity covers a company's settlement, its own share, its
  part of any shortfall, and what it pays under its own indemnities.
- A company's indemnity to itself is a circle, so it can't have a retention or apply to one bill.
- An outcome's JSON that an earlier version saved still reads, with 0 for each figure that it lacks.
- A company that settled is still bound by the indemnities that it gave.
- An indemnitor pays its own share of a bill before anyone else's.
- A cost that passes along a chain of indemnities waits for the chain's lowest priority.
- Uncapped promises around a circle cancel entirely, and an uncapped one outlasts a capped one.
  That one loses nothing, so it pays nothing despite the set-off. Where circles share an indemnity,
  the one among the higher priorities is set off first.
- A promise in return can still cost the claimant something, since what's set off drops to the
  bottom of the list. An insurer may then spend its last means on a company whose parent would have
  paid first, and have none for another company that it covers.
- A circle with nothing to set off, because a cap is zero or another circle used it up, isn't listed
  under Circular indemnities. Its indemnities are still marked as circular.
- A company that makes up another's shortfall is shown no claim against it for contribution.
