# Notes

## Open questions
1. **Should two indemnities together pay part of a retention that both have?** Outlay counts whoever
   repaid it, so each is measured by itself. Two insurers that each cover an outlay of 1,000 above
   600 pay 400 each, and the company bears 200.
2. **Should a cost that comes back around a circle count as outlay again?** It does, since outlay is
   all that a company pays those that it covers. Sub owes 100 and has nothing. Parent pays that
   despite a set-off, and what's left of Sub's promise in return then repays Parent. Sub's outlay is
   now 200, so its insurer funds that repayment, though its retention is 100. On a longer circle,
   one indemnity can carry the cost both times, and so pay more than the companies paid out in all.

## Rules that must always hold
1. Payments, settlement credits and the uncollected remainder equal the total, to the cent. That
   holds for the damages and for the defense costs separately.
2. Nobody pays beyond their means.
3. No indemnity pays beyond its cap, counting both what the set-offs leave and what they set off.
4. Indemnities never create money: nobody gets back more than they paid.
5. Circular indemnities are reported, and the calculation always ends.
6. A company that settled pays the claimant nothing more, and one that's only severally liable pays
   the claimant no more than its fault share.
7. Nothing is called uncollected while a company that's liable for it could still pay, from its
   own means or through indemnities that apply to that bill, have room under their caps as they were
   entered, and had their retentions reached by that bill's end.
8. What was set off only ever pays the claimant or defense counsel. It never repays a company what
   it paid from its own means.
9. No indemnity pays for a bill that it doesn't apply to, or more than the covered company's outlay
   above its retention.
10. The amount of the defense costs never changes who bears the damages.

## Other rules
- Liability is joint and several, several, or joint only from a threshold of fault. A settlement is
  credited dollar for dollar, or as the settler's fault share.
- The claimant's own fault isn't modeled. The damages are what the companies owe together, and their
  percentages have to total 100.
- An indemnity covers a share that the covered company can't pay, so a share is only uncollectible
  once its indemnitors have paid what they can. A promise that only repays what was really paid
  can't be entered.
- When money is short, the claimant comes first, then companies that want their damages repaid, then
  defense counsel, then companies that want their defense costs repaid. So a low-priority indemnity
  that pays the claimant can use up means that a high-priority one would have repaid a company with,
  even if others would have paid the claimant in full. Likewise, every company's own share is
  covered before anyone's part of a shortfall.
- A company that settled doesn't share the defense costs, unless the case says that it does.
- Priorities don't give way so that the claimant collects more. Say A and B are severally liable and
  have no money. X covers A and then B, but can only afford one, and Y covers A last. X pays for A,
  and B's share is uncollected, though Y could have paid for A and X for B.
- An indemnity's turn ends early if its payment reaches a retention, and a higher priority can then
  pay without it. What a company pays during a turn can only be repaid in a later one.
- A very long chain bends the order of repayments slightly. Once an indemnity has set off 1,000
  further turns, it and those above it are settled in whole passes, each in priority order. A cost
  that arises in one pass then waits for the next, and a lower priority may take an indemnitor's
  last means first. It takes a chain of about a dozen companies, or a thousand indemnities.
- Odd cents go to the shares that rounding cut the most, and then to the company listed first. Each
  round of redistribution rounds again.
- The damages, defense costs and settlements may total at most 1,000,000,000,000,000, so that the
  arithmetic is exact. No other amount may be above that either.
- A case is refused if it has an unknown field, a fraction of a cent, two names that differ only in
  capitals or outer spaces, or defense costs that nobody shares. An indemnity has to spell its
  companies' names exactly.
- Names that only look alike, as with an invisible character, are different companies. The text
  report doesn't tell a company named "the claimant" or "defense counsel" from those, as the JSON
  does.
- A settlement of 0 releases the company. Settlements, in the text report, ends with a warning for
  each such company, in the case's order.
- A company with no fault pays no defense costs that are split by fault, even if it's said to share
  them.
- Dollar for dollar, settlements above the settlers' shares lower everyone else's share in
  proportion. Settlements below them leave a shortfall, which only the jointly liable make up.
- Settlements that total more than the damages are credited in proportion, up to the damages.
  Nothing is refunded.
- By fault share, the gap between a settlement and its credit is the claimant's own gain or loss. It
  shows under Settlements, and isn't counted in what the claimant can't recover.
- A company with no fault takes no part of a shortfall in the damages.
- In the bills that it applies to, an indemnity covers a company's settlement, its own share, its
  part of any shortfall, and what it pays under its own indemnities.
- A company's indemnity to itself is a circle, so it can't have a retention or apply to one bill.
- An outcome's JSON that was saved before the two bills were shown apart still reads, with 0 for
  each figure that it lacks.
- A company that settled is still bound by the indemnities that it gave.
- An indemnitor pays its own share of a bill before anyone else's.
- A cost that passes along a chain of indemnities waits for the chain's lowest priority.
- Uncapped promises around a circle cancel entirely, and an uncapped one outlasts a capped one.
  That one loses nothing, so it pays nothing despite the set-off. Where circles share an indemnity,
  the one among the higher priorities is set off first.
- A promise in return can still cost the claimant something, since what's set off drops to the
  bottom of the list. An insurer may then spend its last means on a company whose parent would have
  paid first, and have none for another company that it covers.
- A circle with nothing to set off, because a cap is zero or another circle used it up, isn't listed
  under Circular indemnities. Its indemnities are still marked as circular.
- A company that makes up another's shortfall is shown no claim against it for contribution.
