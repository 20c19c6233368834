# Reviews

## 2027-01-08, at ed02ca1
Two bugs. Both need a retention, a payment despite a set-off, and a company with little to spare.

### Bug 1: a repayment that has to be held back is paid, and the insurer bears 100,000 too much
```json
{
  "damages": 2500000,
  "rules": {"liability": "joint_and_several", "settlement_credit": "dollar_for_dollar"},
  "companies": [
    {"name": "Sub", "fault": 78, "means": 0},
    {"name": "Parent", "fault": 0, "means": 100000},
    {"name": "Insurer", "fault": 0},
    {"name": "Maker", "fault": 8, "means": 200000},
    {"name": "Shop", "fault": 4},
    {"name": "Agent", "fault": 4, "means": 100100},
    {"name": "Carrier", "fault": 6}
  ],
  "indemnities": [
    {"indemnitor": "Insurer", "covers": "Sub", "priority": 1, "retention": 100000},
    {"indemnitor": "Parent", "covers": "Sub", "priority": 2, "cap": 100000},
    {"indemnitor": "Sub", "covers": "Parent", "priority": 3},
    {"indemnitor": "Parent", "covers": "Maker", "priority": 4, "retention": 200000},
    {"indemnitor": "Maker", "covers": "Shop", "priority": 5},
    {"indemnitor": "Parent", "covers": "Agent", "priority": 6},
    {"indemnitor": "Agent", "covers": "Carrier", "priority": 7}
  ]
}
```
**The right answer:** Shop bears 100,000 and Insurer 2,000,000, and priorities 4 and 5 pay nothing.
Parent pays Sub 100,000 despite the set-off. So by the ticket and README.md, a repayment through
Sub's circular indemnity stops when the repaid company's cost falls to 100,000. Shop's cost is just
that, and it has no other way to be repaid. Maker can't pay Shop first and be repaid afterwards, as
NOTES.md allows: it has spent all of its means, and has laid out nothing above its retention.

**The program** exits with 0, and says that Shop bears 0.00 and Insurer 2,100,000.00. Priorities 4
and 5 each pay 100,000. With Agent's means at 100,300 or 101,000 it gives the right answer, and at
100,000 Shop bears 100,000 too. Neither Agent nor Carrier is on any chain that covers Shop.

### Bug 2: minutes of work, where nearly the same case takes under a second
The damages are 200,000 × N, liability is joint and several, and credit is dollar for dollar. The
companies are Sub (50%, means 0), Parent (0%, means 100,010), Insurer (0%) and N shops that share
the other 50% equally. Priorities 1 to 3 are as in bug 1. Then Parent gives each shop in turn ten
indemnities with a cap of 10,000, at priorities 4, 5 and so on.

| N | Companies | Indemnities | Time | With Parent's means at 110,000 |
|-|-|-|-|-|
| 100 | 103 | 1,003 | 37 s | 0.2 s |
| 200 | 203 | 2,003 | 169 s | 0.6 s |

**The right answer** is the same figures in about a second. README.md gave a tenth of a second for
100 companies with 1,000 indemnities, and about 6 seconds for the slowest case of 400 companies.
This is far larger than the spec's six defendants, so it matters much less than bug 1.

### For the owner to decide
These follow the rules as they're written, but could hurt a user. The damages are 1,000 unless
they're given.
1. **A group bears one retention, however many of its companies have one.** Five subsidiaries each
   owe 1,000 and have no means. For each, Insurer covers it above 100, Parent covers it up to 100,
   and it covers Parent. Parent pays 500 despite the set-offs, and gets 400 back through the first
   subsidiary. So Parent bears 100, and Insurer 4,900 and not 4,500. The rule totals that money for
   each subsidiary alone. Should it total all that the repaid company paid despite set-offs?
2. **A promise with a cap of 0 can move a cost.** Take the ticket's case 7, give half of Sub's fault
   to a Shop, and have Sub cover Shop. Shop bears nothing. Add that Shop covers Sub with a cap of 0:
   Sub's promise is now circular, and Shop bears 100. "Circular indemnities" doesn't list that
   circle.
3. **The report never says that a repayment was held back,** so a lawyer sees an uncapped indemnity
   stop for no visible reason. One cent can decide it (NOTES.md, question 2). In bug 1's case,
   Carrier bears 100,000 if Agent's means are 100,000, and nothing if they're 100,000.01.
4. **A claimant with all the fault** (NOTES.md, question 1). With defense costs, the refusal says to
   "set shares_defense_costs on a company that's at fault". There's no such company, and the message
   doesn't mention `"equally"`, which is the way out.
5. **The limits that were already settled still apply.** A company that's a cent short of a
   retention of 100 leaves 900.01 uncollected. Two policies above 500 leave the company bearing
   nothing. The order of priorities, or a promise in return, can leave 500 uncollected that another
   order would collect. Repaying damages can leave counsel short, and a settlement of 0 is a
   release.

### What else was tried, with no bug found
- 200,000 random cases with circles and retentions, and billions mixed with single cents: none
  panicked or took 3 seconds. Eight random cases of 100 companies and 1,000 indemnities each took
  under 0.1 s.
- 100,000 more, compared with variants. Indemnities never lowered the claimant's recovery, and none
  paid more than the bills that could reach it, less its retention. With the retentions taken out,
  an unrelated retention changed nothing, and reversing the companies moved no cost by over 1.00.
- About 60 odd inputs: exponents, nulls, repeated and misspelled fields, huge numbers, odd names,
  and a case cut short or given twice. Also a folder, empty input, a full disk, and its own JSON as
  input.
- The claimant's fault at 0.0001%, 99.9999% and 100%, with odd cents, no damages, the largest
  damages and a settlement above what's owed. Lines of up to 400 ever richer indemnitors.

## 2027-01-08, a second review, at 449bcdb
One more bug. It needs the same three things as bugs 1 and 2, which are still open.

### Bug 3: an insurer pays 99,900 that a guarantor owes
```json
{
  "damages": 1000000,
  "rules": {"liability": "joint_and_several", "settlement_credit": "dollar_for_dollar"},
  "companies": [
    {"name": "Sub", "fault": 60, "means": 0},
    {"name": "Parent", "fault": 0, "means": 100000},
    {"name": "Holding", "fault": 20, "means": 100100},
    {"name": "Insurer", "fault": 0},
    {"name": "Guarantor", "fault": 0},
    {"name": "Shop", "fault": 20}
  ],
  "indemnities": [
    {"indemnitor": "Insurer", "covers": "Sub", "priority": 1, "retention": 100000},
    {"indemnitor": "Parent", "covers": "Sub", "priority": 2, "cap": 100000},
    {"indemnitor": "Holding", "covers": "Parent", "priority": 3},
    {"indemnitor": "Sub", "covers": "Holding", "priority": 4},
    {"indemnitor": "Guarantor", "covers": "Parent", "priority": 5},
    {"indemnitor": "Parent", "covers": "Shop", "priority": 6}
  ]
}
```
**The right answer:** Guarantor bears 99,900, Insurer 800,100 and Holding 100,000. Parent pays Sub
100,000 despite the set-off, so a repayment through priority 4 stops when the repaid company's cost
falls to 100,000. Shop's cost is 200,000. At priority 6, Parent repays half from its own means. The
other half can't pass through priority 4, so it goes to Guarantor, less the 100 that Holding can
spare. It can't wait for Parent to be repaid, since an indemnity "pays all that it can" in its turn
(README.md, step 4). The exception in NOTES.md is only for an indemnity that has set off 1,000 turns
and those above it, and priority 6 has set off none.

**The program** exits with 0, and says that Guarantor bears 0.00 and Insurer 900,000.00.
- With Holding's means at 100,200, Guarantor still bears nothing. At 100,201, it bears 99,799.
- If Insurer also covers Shop up to 0.01, between priorities 5 and 6, Guarantor bears 99,899.99.
- With every amount divided by 10,000, the project's own model in src/by_the_cent.tests has
  Guarantor bear 9.99, and the program 0.00.

Test this apart from bug 1. There, a retention keeps the company in the middle from being repaid.
Here, only Sub has a retention, and the cost goes to the wrong indemnitor.

### For the owner to decide
These follow the rules as they're written, but could hurt a user. The damages are 1,000 unless
they're given.

6. **The exception for 1,000 turns can halve a company's cost,** though NOTES.md says "slightly",
   and the report doesn't say that it was used. The damages are 1,000,000, with Sub (90%, means 0),
   Shop (10%), Parent, Insurer and Excess. Priorities 1 to 3 are as in bug 1. Then Excess covers
   Parent above 150,000, and Parent covers Shop. With means of 100,100, Parent bears 100,000. With
   100,050, it bears 50,000, where strict priority would still give 100,000. Insurer bears the
   difference.
7. **An indemnity that's entered twice counts twice,** with no warning, though a repeated company is
   refused. A policy of 500 above a retention of 250 pays 500. If its line is repeated, priority and
   all, the insurer bears 1,000, and the company doesn't even bear its retention.
8. **The line about an unmet retention can be false if priorities tie.** Primary covers Maker's
   damages above 250, and its defense costs, both at priority 1. With damages of 100 and defense
   costs of 300, the report says "Primary pays Maker nothing under priority 1", just below a row in
   which it pays 300 under priority 1. Should the line name the bill?
9. **An insurer's own settlement doesn't use up its cap.** Insurer covers Maker (100%) up to 500,
   and is entered with a `settlement` of 500, since it paid its limit straight to the claimant. It
   then pays Maker 500 too, and bears 1,000. By fault share, such a settlement is credited nothing.
   Should a settlement by a company with no fault get a warning?
10. **A cap that's never reached can move the whole bill.** Sub (100%) and Parent cover each other
    with no caps, and Sub bears 1,000. Cap Sub's promise at 1,000,000, and Parent bears 1,000, since
    an uncapped promise outlasts a capped one. The report then says that the cap's amount "of each
    promise cancels out", though Parent's promise loses nothing.

### What else was tried, with no other bug found
- 443,000 random cases of 4 to 10 companies, with amounts in the millions, against a separate model
  that lists every chain and has no limit on turns. It compared what each company and indemnity pays
  of each bill. All that took under 1,000 turns agreed to the cent. Of the 2,398 that took more, 25
  differed, 12 of them in who bears what. Bug 3 and item 6 came from those, and the rest weren't
  each traced. Another 54 took the model too long.
- 416,000 more, with billions at stake and a few cents to spare: none hung or took 10 seconds. A
  search for cases of 6 or 8 companies with no circles and the most turns found no wrong answer.
- Groups in which every company covers every other: 50 companies take under a second, and 100, with
  9,900 indemnities, take 4 to 11 seconds. 10,000 companies with no indemnities take 0.04 s.
- The library, from another project. A case and its outcome read back from JSON unchanged, with
  nearly the largest damages and the highest and lowest priorities. An outcome that lacks the newer
  fields still reads, and gives the same report.
- A case through a link, a broken or looping link, a named pipe and a slow pipe. Odd file names,
  closed input and output, a byte-order mark, CR LF, UTF-16 and Latin-1. Company names in other
  scripts, very long ones, and 22 pairs that look alike or have odd characters.
