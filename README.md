# joint-bill

joint-bill tells an in-house lawyer what each company would really pay in a case with several
defendants. It divides the damages and the defense costs by fault, credits settlements, and passes
on the shares that can't be collected. It also follows *indemnities*, which are promises by one
company to cover another's bill. It shows who pays whom, and what the claimant can't recover.

It's a library with a small command. Before you rely on its figures, check "Limits", below, and the
legal choices in NOTES.md against your jurisdiction.

## A first case
Maker and Shop owe 1,000,000 between them. Maker has 60% of the fault but only 200,000 to pay with,
and Insurer covers it for up to 300,000. This case is in examples/first-case.json:
```json
{
  "damages": 1000000,
  "rules": {"liability": "joint_and_several", "settlement_credit": "dollar_for_dollar"},
  "companies": [
    {"name": "Maker", "fault": 60, "means": 200000},
    {"name": "Shop", "fault": 40},
    {"name": "Insurer", "fault": 0}
  ],
  "indemnities": [{"indemnitor": "Insurer", "covers": "Maker", "priority": 1, "cap": 300000}]
}
```
From this folder, build the command and give it the case:
```sh
stet build src/joint-bill/main.stet -o tmp/joint-bill
tmp/joint-bill examples/first-case.json
```
It prints this report:
```text
Who pays whom
  From     To                Amount
  Maker    the claimant  500,000.00
  Shop     the claimant  500,000.00
  Insurer  Maker         300,000.00

What each company really pays
  Company  Fault   Own share  Settlement    Judgment  Defense  Indemnities  Pays in all
  Maker      60%  600,000.00        0.00  500,000.00     0.00  -300,000.00   200,000.00
  Shop       40%  400,000.00        0.00  500,000.00     0.00         0.00   500,000.00
  Insurer     0%        0.00        0.00        0.00     0.00   300,000.00   300,000.00

Indemnities
  Indemnitor  Covers  Circular  Priority         Cap        Pays
  Insurer     Maker   no               1  300,000.00  300,000.00

Where the total goes
  Paid to the claimant        1,000,000.00
  Paid to defense counsel             0.00
  Settlement credits                  0.00
  The claimant can't recover          0.00
  Defense costs left unpaid           0.00
  Total                       1,000,000.00
```
Maker's own share is 600,000. It pays its 200,000 and Insurer's 300,000, and Shop makes up the other
100,000, since they're jointly liable. "Pays in all" is what the case costs each company in the end.

An indemnitor's money is shown as going through the company that it covers. So a company's payments
can exceed its means, but only by what it receives.

## The command
Add `--json` to print the same outcome as JSON, and give `-` in place of a file to read standard
input. The command exits with 1 for a mistake in the case, 2 for a wrong option or a file that can't
be read, and 3 if the output couldn't be written. If a pipe's reader has gone, it ends silently by
SIGPIPE, as other commands do.

## Writing a case
A case can have these fields. examples/warehouse-fire.json is a larger one, with six defendants,
defense costs and a settlement, and examples/warehouse-fire.txt is its report.

| In | Field | Meaning |
|-|-|-|
| the case | `damages`, `defense_costs` | The two bills. Defense costs are optional. |
| | `claimant_fault` | The claimant's own percentage of the fault, which is 0 by default. |
| `rules` | `liability` | Who makes up what others don't pay: `"joint_and_several"` (everyone), `"several"` (nobody) or `{"joint_from_fault": 50}` (those with at least 50% of the fault; write 50.0001 for "more than 50%"). |
| | `settlement_credit` | What a settlement takes off the damages: `"dollar_for_dollar"` or the settler's `"fault_share"`. |
| | `defense_split` | An optional rule: `"by_fault"`, which is the default, or `"equally"`. |
| a company | `name` | A name that no other company has. |
| | `fault` | A percentage, with up to four decimal places. They and the claimant's have to total 100. Enter an insurer or a parent as a company with 0. |
| | `means` | The most that the company can still pay, apart from its settlement. Leave it out if there's no limit. |
| | `settlement` | What it has already paid the claimant for a release. Leave it out if it hasn't settled: 0 releases it for nothing, and the report's "Settlements" ends with a warning for each such company, in the case's order. |
| | `shares_defense_costs` | `true` or `false`. By default, a company shares them if it's at fault and hasn't settled. |
| an indemnity | `indemnitor`, `covers` | The company that gives an indemnity, and the one whose bill it covers. Spell their names exactly. |
| | `priority` | A lower number goes first, and ties go in the order that they're listed. |
| | `cap` | The most that the indemnity pays. Leave it out if there's no limit. |
| | `applies_to` | The bill that the indemnity covers: `"damages"`, `"defense_costs"` or `"both"`, which is the default. A settlement counts as damages. |
| | `retention` | The indemnity only covers the company's outlay above this (see "Insurance"), and the cap limits what's then paid. It's 0 by default. |

## How a bill is divided
1. Indemnities that go around in a circle are reported, and *set off*, which means that they're
   canceled against each other. "Circles of indemnities", below, explains that.
2. The damages are split by fault, including the claimant's, and settlements are credited.
3. Each company pays its share from its own means, and then from its indemnitors'. What's still
   unpaid is a *shortfall*. That's split by fault among the jointly liable, who pay in the same way,
   until it's paid or they have nothing left.
4. Indemnitors repay the damages of the companies that they cover, under what the set-offs leave.
   The highest-priority indemnity that can pay anything pays all that it can, which is its *turn*.
   The list is then read again from the top, since that indemnitor may have cover of its own. The
   one exception is under "Approximate outcomes", below.
5. The defense costs are collected and repaid in the same way, in the proportions of their own
   split, from the means and caps that are left.

An indemnity covers a company's settlement, its own share, its part of any shortfall, and what it
pays under its own indemnities. So a cost can pass along a *chain* of indemnities, from a shop to
its supplier and on to the supplier's insurer.

## The claimant's own fault
Enter the verdict as the jury gave it: the whole damages, and every percentage. The claimant bears
its own share of the damages, which isn't called uncollected. It takes no part of a shortfall or of
the defense costs. `joint_from_fault` goes by the percentages as they were entered.

With damages of 1,000, `"claimant_fault": 20`, Maker at 50 and Shop at 30, Maker pays the claimant
500 and Shop 300, and the text report begins:

    The claimant's own fault of 20% takes 200.00 off the damages of 1,000.00.

The outcome and the JSON give that 200 as `claimant_share`. Their `total`, and the report's, leave
it out.

## Insurance
Enter a policy as an indemnity. Its *retention* is how much has to be paid before its cover starts.
This policy pays 1,000,000 of damages above a retention of 250,000, with defense costs outside its
limit. The excess layer starts where that limit ends. examples/insured-maker.json is the whole case.
```json
"indemnities": [
  {"indemnitor": "Primary", "covers": "Maker", "priority": 1, "applies_to": "damages",
   "retention": 250000, "cap": 1000000},
  {"indemnitor": "Primary", "covers": "Maker", "priority": 2, "applies_to": "defense_costs"},
  {"indemnitor": "Excess", "covers": "Maker", "priority": 3, "applies_to": "damages",
   "retention": 1250000, "cap": 5000000}
]
```
Of 2,000,000 in damages, Maker bears 250,000, Primary 1,000,000 and Excess 750,000. Primary pays all
300,000 of the defense costs too.

A company's *outlay* is its settlement and all that it pays the claimant, counsel and the companies
that it covers, in the bills that the indemnity applies to. It counts whoever funded or repaid it.
An indemnity has one retention and one cap for both bills, and the damages use them first. A cost
stays damages or defense costs along a whole chain, and only passes through indemnities for it.
Once a lower priority's payment reaches a retention, the higher priority takes over from that cent.

In the outcome and the JSON, each account splits `total_cost` into `damages_cost` and
`defense_cost`, and each indemnity splits `paid` into `paid_for_damages` and `paid_for_defense`. Its
`retention_unmet` is how far the final outlay falls short of the retention, or 0. The text report
only shows these if some indemnity applies to one bill or has a retention above 0, as in
examples/insured-maker.txt. A line under its table of indemnities names each one whose retention is
unmet, by its priority, its bill and its retention.

## Circles of indemnities
Indemnities are *circular* if one bill could pass all the way around them, whatever their caps and
retentions. The usual case is a parent and a subsidiary that cover each other. A company's indemnity
to itself is a circle too.

**A circle's promises are set off, up to the smallest cap.** If Parent covers Sub for 500 and Sub
covers Parent for 200, then 200 of each is set off, and 300 of Parent's promise is left. If none of
them has a cap, they cancel out entirely.

**What was set off is still a last resort for paying the claimant or counsel.** Those parts count as
further indemnities, below all that the set-offs leave, and in priority order among themselves. So
if Sub owes 1,000 and has nothing, Parent pays its 300, and then 200 more *despite the set-off*.

An indemnity's two parts are shown as one payment. In the outcome and the JSON, each indemnity's
`paid_despite_set_off` is how much of its `paid` came from the part that was set off, or 0. The text
report ends "Circular indemnities" with a line for each where that's above 0, in priority order.

**A promise that was set off never repays a company, even if it's from a solvent company on the same
circle.** Say B covers A, C covers B and A covers C, with no caps. A owes 1,000 and has nothing, and
B has 300. B pays its 300 and C the other 700, and C doesn't repay B, however rich it is. Cover that
the set-offs leave, such as an insurer's, would repay B as it does any other cost.

**A cost doesn't come back around a circle.** Say Sub owes 1,000 and has nothing. Parent pays 100
despite a set-off, which meets the retention of Sub's insurer, and the insurer pays the other 900.
Sub's promise in return could pass Parent's 100 to the insurer too. That repayment is *held back*,
which means that it's never made, and Parent bears the 100.

Within each bill, the money paid despite a set-off that reached a company is totaled, whether it
came directly or along a chain. Repayments that pass through a circular indemnity given by that
company stop when the repaid company's cost for that bill falls to that total. This *rule for
circles* only ever changes a case with a retention.

## As a library
In your project, run `stet add DIR law/joint_bill`, where DIR is this folder and `law` is any scope
that you like. `cases.from_json` reads a case, or you can build one:
```stet
import law/joint_bill
import law/joint_bill/cases { Case, Company, Rules }

case = Case {
  damages: 100,
  rules: Rules { liability: :several, settlement_credit: :fault_share },
  companies: [Company { name: "A", fault: 60, means: 20 }, Company { name: "B", fault: 40 }],
}

outcome = joint_bill.divide(case)  // This fails with a cases.Refusal if the case is inconsistent.
expect outcome.accounts[0].total_cost == 20 and outcome.uncollected_damages == 40
```
joint_bill/report writes an outcome as text or JSON, and joint_bill/money has the types of amounts.

## Limits
### Fault and contribution
- **No level of fault bars the claim.** A claimant with 99% of the fault is still owed 1% of the
  damages, though many jurisdictions would give it nothing.
- **If the claimant has all the fault, defense costs that are split by fault are refused,** since no
  company has any. To enter such a case, set `"defense_split": "equally"` in the rules, and
  `"shares_defense_costs": true` on each company that shares them. Two such companies each pay
  counsel 150 of 300.
- **No claim for contribution is shown** for a company that makes up another's shortfall.

### When money is short
- **Priorities don't give way so that the claimant collects more.** Say A and B are severally liable
  and have no money. X covers A and then B, but can only afford one, and Y covers A last. X pays for
  A, and B's share is uncollected, though Y could have paid for A and X for B.
- **A promise in return can cost the claimant something,** since what's set off drops to the bottom
  of the list. An insurer may then spend its last means on a company whose parent would have paid
  first, and have none for another company that it covers.
- **Repaying damages can leave counsel short.** An indemnitor may spend its last means or its cap on
  repaying a company's damages, and have nothing left for the defense costs, even its own share.

### Indemnities and insurance
- **A promise that only repays what was really paid can't be entered.** Every indemnity also covers
  a share that the company can't pay.
- **A retention must really be paid,** by the company or by someone else who covers it. Until then
  the indemnity pays nothing, even for a company with no means, though some courts excuse an
  insolvent company.
- **One policy's payments may meet another's retention.** Two insurers that each cover an outlay of
  1,000 above 600 pay 400 each, and the company bears only 200.
- **An indemnity that's entered twice counts twice,** with no warning. A policy of 500 whose line is
  repeated can pay 1,000, which may include the company's retention.
- **An insurer's own settlement doesn't use up its cap.** If it has paid its limit straight to the
  claimant, it may pay the company that much again, so lower the cap that you enter. By fault share,
  a settlement by a company with no fault is credited nothing, with no warning.

### Circles
- **An indemnity on a circle can't have a retention or apply to one bill only.** The case is
  refused, naming the first such in priority order.
- **A cap that's never reached can move the whole bill.** Two mutual promises with no caps cancel
  out, but if one has any cap, the other outlasts it. It loses nothing, so nothing that it pays is
  despite a set-off. The report still says that the cap's amount "of each promise cancels out".
- **Some of a repaid company's own costs may be held back,** since the rule for circles doesn't ask
  whose money it was.
- **A company that's off the circle can be held back too.** Say Parent has spent its last 100 on Sub
  despite a set-off, and also covers Shop. Sub's insurer repays Shop through Sub and Parent, but
  leaves Shop with 100. If Parent had a cent more, it could repay Shop itself and be repaid in turn,
  again and again, and Shop would bear nothing.
- **The report never says that a repayment was held back,** so an indemnity with no cap can stop for
  no visible reason.
- **A group may bear one retention, however many of its companies have one.** A parent that pays 100
  despite a set-off for each of five subsidiaries gets 400 back through one of them, since that
  money is totaled for each subsidiary alone.
- **A promise with a cap of 0 can move a cost.** It can make another promise circular, so that
  repayments through that one are held back, though "Circular indemnities" doesn't list the circle.

### Approximate outcomes
Repayments follow priority order and the rule for circles to the cent, unless the outcome and the
JSON have `"is_approximate": true`. The text report then ends:

    Some repayments may be out of priority order, so who bears what is approximate.

That only happens if one indemnity's turn leads to over 1,000 further turns among those above it,
and the bill's extra turns run out too (NOTES.md gives their number). Those indemnities are then
settled in *passes*. A pass goes down the list once, without going back to the top after each
payment. There are two known ways to get there:
- **A very long chain.** It takes about a dozen companies with limited means, each covering the one
  before it.
- **A held-back cost that's passed on in rounds that keep changing.** A company with little to spare
  may pay that little and be repaid it, again and again. Each time is a *round*. Rounds that repeat
  are worked out exactly, however many there are, with rare exceptions where two circles hold back
  nearly the same amount. Rounds that grow by a cent each are exact until the cost is in the
  millions, or less in a case with many indemnities.

An approximate figure may be right, or far out. It may include a repayment that the rule for circles
would have held back. What the claimant gets is exact, and all that's proved below still holds.

### Size and speed
The damages, defense costs and settlements may total at most 1,000,000,000,000,000, so that the
arithmetic is exact. No other amount may be above that either.

A case of 100 companies with 1,000 indemnities usually takes about a tenth of a second, or about a
second if a company with little to spare passes on held-back costs. One long line of indemnities
takes a few seconds for 400 companies, and 6 seconds or more for 800. A retention can make that two
or three times as long. If something is also paid despite a set-off, 300 can take 10 seconds.

## What's proved, and what's tested
`divide` is proved to give an outcome for every valid case, and to refuse every other. It never
crashes or runs forever, whatever circles there are, though the proof doesn't limit time or memory.

These are proved of every outcome. src/guarantees.stet has the exact statements.
- **Totals.** Payments to the claimant, settlement credits and what the claimant can't recover equal
  the damages less the claimant's share, to the cent. Payments to counsel and what's left unpaid
  equal the defense costs.
- **Who pays whom.** Each company's account agrees with the list of payments. One company pays
  another just what its indemnities to that company are shown as paying.
- **Means and caps.** What a company pays less what it receives is within its means. No indemnity
  pays beyond its cap. If a set-off splits the cap in two, neither part is exceeded.
- **No money is created.** No company gets back more than it paid, counting its settlement. Between
  them, the companies are out of pocket by just what the claimant and counsel have had, and no
  indemnity pays more than that.
- **The two bills.** What each bill costs a company is its outlay for that bill, less what it
  received for that bill, and the two make up its total. Changing the amount of the defense costs
  changes nothing that any company or indemnity pays or bears of the damages.
- **Retentions.** No indemnity pays for a bill that it doesn't apply to. At each bill's end, it has
  paid no more than the covered company's outlay above its retention. `retention_unmet` is how far
  the final outlay falls short. A cost that came back around a circle would count as outlay too, so
  this doesn't prove that none comes back.
- **Shares and credits.** A company's own share of the damages is its percentage of fault, and of
  the defense costs its part of their split, each to within a cent. The claimant's share of the
  damages is its own percentage, also to within a cent. Only settlers are credited, by the case's
  rule.
- **Liability.** A company that settled, or has no fault, pays the claimant nothing more, and one
  that doesn't share the defense costs pays counsel nothing. One that's only severally liable pays
  neither of them more than its own share. Any of these may still pay under an indemnity.
- **What's uncollected.** A liable company that could pay more of a bill (see below) has paid its
  own share, less any gain from others' high settlements, rounded down. If it's jointly liable, none
  of that bill is uncollected. This goes by the payments as they stand: using the indemnities in
  another order can sometimes collect more (see "When money is short").
- **Repayments.** Nobody is left out of pocket for a bill while their indemnitor owes them more for
  it and could pay more. Here, each cap only counts for what's left of it after the set-offs and
  both bills. This isn't proved of a case with both a retention and a payment despite a set-off.
- **What was set off.** All that's paid despite a set-off can be traced to the claimant or counsel.
  In a case with no retentions, it's a last resort: by the end of one of the bills, the company that
  gets it has no means left, and can get no more from the cover that wasn't set off.
- **Circles.** An indemnity is marked as circular exactly when one bill could pass all the way
  around through it. Each listed circle is made of the case's circular indemnities, the set-offs
  stay within their caps, and they leave no circle for either bill.

A company *could pay more* of a bill if it had money left at that bill's end, or a chain of
indemnities led to a company that had. Each indemnity on the chain has to apply to the bill, have
had its retention reached by then, and still have room under its cap as it was entered.

The rest is only tested, by examples, random cases and two slow models. One model has unrounded
shares. The other has to match the whole outcome, but it moves a cent at a time, so it only tries
small amounts. These things are only tested:
- how much more than its own share each jointly liable company pays, and who gets an odd cent
- that nobody is asked for more than their lowered share after high settlements, if all can pay or
  if they're only severally liable
- who goes first within a bill when money is short: indemnities by priority, including the parts
  that were set off among themselves, and the cent at which one with a retention takes over
- that what was set off is a last resort, in a case with retentions
- repayments in a case with both a retention and a payment despite a set-off: that they stop just
  where the rule for circles says, so that no cost comes back
- that an outcome is in priority order unless it's called approximate, including when rounds that
  repeat are made at once. For thousands of rounds, that's compared with taking each turn singly
- which of two circles that share an indemnity is set off first
- which reason a refusal gives, and which indemnity it names
- reading a case, and writing the report or the JSON. The proofs stop at the library's `Outcome`
- how long a case takes

As a case is read or built, the program checks that each amount and percentage is in range, and that
no name is blank or has control characters.
