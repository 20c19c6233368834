# Reviews

## 2027-01-08, at ed02ca1
Two bugs. Both need a retention, a payment despite a set-off, and a company with little to spare.

### Bug 1: a repayment that has to be held back is paid, and the insurer bears 100,000 too much
```json
{
  "damages": 2500000,
  "rules": {"liability": "joint_and_several", "settlement_credit": "dollar_for_dollar"},
  "companies": [
    {"name": "Sub", "fault": 78, "means": 0},
    {"name": "Parent", "fault": 0, "means": 100000},
    {"name": "Insurer", "fault": 0},
    {"name": "Maker", "fault": 8, "means": 200000},
    {"name": "Shop", "fault": 4},
    {"name": "Agent", "fault": 4, "means": 100100},
    {"name": "Carrier", "fault": 6}
  ],
  "indemnities": [
    {"indemnitor": "Insurer", "covers": "Sub", "priority": 1, "retention": 100000},
    {"indemnitor": "Parent", "covers": "Sub", "priority": 2, "cap": 100000},
    {"indemnitor": "Sub", "covers": "Parent", "priority": 3},
    {"indemnitor": "Parent", "covers": "Maker", "priority": 4, "retention": 200000},
    {"indemnitor": "Maker", "covers": "Shop", "priority": 5},
    {"indemnitor": "Parent", "covers": "Agent", "priority": 6},
    {"indemnitor": "Agent", "covers": "Carrier", "priority": 7}
  ]
}
```
**The right answer:** Shop bears 100,000 and Insurer 2,000,000, and priorities 4 and 5 pay nothing.
Parent pays Sub 100,000 despite the set-off. So by the ticket and README.md, a repayment through
Sub's circular indemnity stops when the repaid company's cost falls to 100,000. Shop's cost is just
that, and it has no other way to be repaid. Maker can't pay Shop first and be repaid afterwards, as
NOTES.md allows: it has spent all of its means, and has laid out nothing above its retention.

**The program** exits with 0, and says that Shop bears 0.00 and Insurer 2,100,000.00. Priorities 4
and 5 each pay 100,000. With Agent's means at 100,300 or 101,000 it gives the right answer, and at
100,000 Shop bears 100,000 too. Neither Agent nor Carrier is on any chain that covers Shop.

### Bug 2: minutes of work, where nearly the same case takes under a second
The damages are 200,000 × N, liability is joint and several, and credit is dollar for dollar. The
companies are Sub (50%, means 0), Parent (0%, means 100,010), Insurer (0%) and N shops that share
the other 50% equally. Priorities 1 to 3 are as in bug 1. Then Parent gives each shop in turn ten
indemnities with a cap of 10,000, at priorities 4, 5 and so on.

| N | Companies | Indemnities | Time | With Parent's means at 110,000 |
|-|-|-|-|-|
| 100 | 103 | 1,003 | 37 s | 0.2 s |
| 200 | 203 | 2,003 | 169 s | 0.6 s |

**The right answer** is the same figures in about a second. README.md gave a tenth of a second for
100 companies with 1,000 indemnities, and about 6 seconds for the slowest case of 400 companies.
This is far larger than the spec's six defendants, so it matters much less than bug 1.

### For the owner to decide
These follow the rules as they're written, but could hurt a user. The damages are 1,000 unless
they're given.
1. **A group bears one retention, however many of its companies have one.** Five subsidiaries each
   owe 1,000 and have no means. For each, Insurer covers it above 100, Parent covers it up to 100,
   and it covers Parent. Parent pays 500 despite the set-offs, and gets 400 back through the first
   subsidiary. So Parent bears 100, and Insurer 4,900 and not 4,500. The rule totals that money for
   each subsidiary alone. Should it total all that the repaid company paid despite set-offs?
2. **A promise with a cap of 0 can move a cost.** Take the ticket's case 7, give half of Sub's fault
   to a Shop, and have Sub cover Shop. Shop bears nothing. Add that Shop covers Sub with a cap of 0:
   Sub's promise is now circular, and Shop bears 100. "Circular indemnities" doesn't list that
   circle.
3. **The report never says that a repayment was held back,** so a lawyer sees an uncapped indemnity
   stop for no visible reason. One cent can decide it (NOTES.md, question 2). In bug 1's case,
   Carrier bears 100,000 if Agent's means are 100,000, and nothing if they're 100,000.01.
4. **A claimant with all the fault** (NOTES.md, question 1). With defense costs, the refusal says to
   "set shares_defense_costs on a company that's at fault". There's no such company, and the message
   doesn't mention `"equally"`, which is the way out.
5. **The limits that were already settled still apply.** A company that's a cent short of a
   retention of 100 leaves 900.01 uncollected. Two policies above 500 leave the company bearing
   nothing. The order of priorities, or a promise in return, can leave 500 uncollected that another
   order would collect. Repaying damages can leave counsel short, and a settlement of 0 is a
   release.

### What else was tried, with no bug found
- 200,000 random cases with circles and retentions, and billions mixed with single cents: none
  panicked or took 3 seconds. Eight random cases of 100 companies and 1,000 indemnities each took
  under 0.1 s.
- 100,000 more, compared with variants. Indemnities never lowered the claimant's recovery, and none
  paid more than the bills that could reach it, less its retention. With the retentions taken out,
  an unrelated retention changed nothing, and reversing the companies moved no cost by over 1.00.
- About 60 odd inputs: exponents, nulls, repeated and misspelled fields, huge numbers, odd names,
  and a case cut short or given twice. Also a folder, empty input, a full disk, and its own JSON as
  input.
- The claimant's fault at 0.0001%, 99.9999% and 100%, with odd cents, no damages, the largest
  damages and a settlement above what's owed. Lines of up to 400 ever richer indemnitors.
