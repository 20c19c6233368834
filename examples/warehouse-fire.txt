Who pays whom
  From   To                     Amount
  Acme   the claimant     4,970,000.00
  Bolt   the claimant       400,000.00
  Crane  the claimant     1,800,000.00
  Ember  the claimant     1,420,000.00
  Forge  the claimant       710,000.00
  Acme   defense counsel    630,000.00
  Ember  defense counsel    180,000.00
  Forge  defense counsel     90,000.00
  Acme   Forge              500,000.00
  Ember  Forge              300,000.00
  Acme   Ember              500,000.00

What each company really pays
  Company  Fault     Own share  Settlement      Judgment     Defense   Indemnities   Pays in all
  Acme       35%  3,850,000.00        0.00  4,970,000.00  630,000.00  1,000,000.00  6,600,000.00
  Bolt       25%  2,750,000.00        0.00    400,000.00        0.00          0.00    400,000.00
  Crane      15%  1,650,000.00        0.00  1,800,000.00        0.00          0.00  1,800,000.00
  Delta      10%  1,000,000.00  700,000.00          0.00        0.00          0.00    700,000.00
  Ember      10%  1,100,000.00        0.00  1,420,000.00  180,000.00   -200,000.00  1,400,000.00
  Forge       5%    550,000.00        0.00    710,000.00   90,000.00   -800,000.00          0.00

Settlements
  Company  Already paid      Credit
  Delta      700,000.00  700,000.00

Indemnities
  Indemnitor  Covers  Circular  Priority         Cap        Pays
  Acme        Forge   no               1  500,000.00  500,000.00
  Ember       Forge   no               2        none  300,000.00
  Acme        Ember   yes              3  750,000.00  500,000.00
  Ember       Acme    yes              4  250,000.00        0.00

Circular indemnities
  Acme covers Ember, which covers Acme: 250,000.00 of each promise cancels out.

Where the total goes
  Paid to the claimant         9,300,000.00
  Paid to defense counsel        900,000.00
  Settlement credits             700,000.00
  The claimant can't recover           0.00
  Defense costs left unpaid            0.00
  Total                       10,900,000.00
