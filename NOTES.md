# Notes

## Open questions
None.

## Rules that must always hold
1. Payments, settlement credits and the uncollected remainder equal the total, to the cent. That
   holds separately for the defense costs, and for the damages less the claimant's own share. That
   share is the claimant's percentage of the damages, whatever anyone else can pay.
2. Nobody pays beyond their means.
3. No indemnity pays beyond its terms. It only pays for the bills that it applies to, and for the
   covered company's outlay above its retention. Its cap counts both what the set-offs leave and
   what they set off.
4. Indemnities never create money: nobody gets back more than they paid, and no indemnity pays more
   than the companies paid out in all.
5. Circular indemnities are reported, and the calculation always ends.
6. A company that settled pays the claimant nothing more, and one that's only severally liable pays
   the claimant no more than its fault share.
7. Nothing is called uncollected while a company that's liable for it could still pay, from its
   own means or through indemnities that apply to that bill, have room under their caps as they were
   entered, and had their retentions reached by that bill's end.
8. What was set off only ever pays the claimant or defense counsel. It never repays a company what
   it paid from its own means.
9. The amount of the defense costs never changes who bears the damages.
10. No repayment is held back in a case with no retention.
11. However little a company has to spare, repayments follow priority order and the rule for
    circles, to the cent, or the outcome says that it's approximate. The other rules hold even then.

## Other rules
These add to SPEC.md and README.md, which explains the terms.

### Reading and saving
- A case is refused if it has an unknown field, a fraction of a cent, two names that differ only in
  capitals or outer spaces, or defense costs that nobody shares.
- Names that only look alike, as with an invisible character, are different companies. The text
  report doesn't tell a company named "the claimant" or "defense counsel" from those, as the JSON
  does.
- An outcome's JSON that an earlier version saved can be read, with 0 for each figure that it lacks.

### Shares and settlements
- Odd cents go to the shares that rounding cut the most, and then to the company listed first, with
  the claimant last. Each split of a shortfall is rounded again.
- A company with no fault takes no part of a shortfall in the damages. It pays no defense costs that
  are split by fault, even if it's said to share them.
- Dollar for dollar, settlements above the settlers' shares lower everyone else's share in
  proportion. Settlements below them leave a shortfall, which only the jointly liable make up.
- Settlements that total more than the damages less the claimant's own share are credited in
  proportion, up to that amount. Nothing is refunded.
- By fault share, the gap between a settlement and its credit is the claimant's own gain or loss. It
  shows under Settlements, and isn't counted in what the claimant can't recover.
- A company that settled is still bound by the indemnities that it gave.

### Who goes first
- The steps of a bill outrank the priorities. An indemnitor pays its own share first, then the own
  shares of those that it covers, then anyone's part of a shortfall, and only then repays anyone. So
  a low-priority indemnity that pays the claimant can use up means that a high-priority one would
  have repaid a company with, even if others would have paid the claimant in full.
- A cost that passes along a chain of indemnities waits for the chain's lowest priority.
- Turns are cut short and limited in these ways:
  - A turn ends early if its payment reaches a retention, and a higher priority can then pay without
    it. What a company pays during a turn can only be repaid in a later one, but what it paid
    earlier doesn't wait for that.
  - A bill has one extra turn for each indemnity, and about a second's worth more if it may hold
    repayments back. Rounds that only repeat use no turns. The limits are counts, so they're the
    same on every machine.
  - Once the turns run out, a cost that arises in one pass waits for the next, so a lower priority
    may take an indemnitor's last means first. A cost that should be held back may be repaid, if it
    passes through a company that bears more than is held back.

### Circles
- Where circles share an indemnity, the one among the higher priorities is set off first. If that
  leaves the other with nothing to set off, it isn't listed under Circular indemnities, though its
  indemnities are still marked as circular.
- Money that's paid despite a set-off counts once for each company that it reaches, however many
  set-offs it passed. A repayment that passes through several circular indemnities stops at the
  highest of their givers' totals.
