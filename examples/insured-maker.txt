Who pays whom
  From     To                     Amount
  Maker    the claimant     2,000,000.00
  Maker    defense counsel    300,000.00
  Primary  Maker            1,000,000.00
  Primary  Maker              300,000.00
  Excess   Maker              750,000.00

What each company really pays
  Company  Fault     Own share  Settlement      Judgment     Defense    Indemnities   Pays in all
  Maker     100%  2,300,000.00        0.00  2,000,000.00  300,000.00  -2,050,000.00    250,000.00
  Primary     0%          0.00        0.00          0.00        0.00   1,300,000.00  1,300,000.00
  Excess      0%          0.00        0.00          0.00        0.00     750,000.00    750,000.00

What each bill costs them
  Company       Damages  Defense costs
  Maker      250,000.00           0.00
  Primary  1,000,000.00     300,000.00
  Excess     750,000.00           0.00

Indemnities
  Indemnitor  Covers  Circular  Priority           Cap     Applies to     Retention   For damages  For defense          Pays
  Primary     Maker   no               1  1,000,000.00        damages    250,000.00  1,000,000.00         0.00  1,000,000.00
  Primary     Maker   no               2          none  defense costs          0.00          0.00   300,000.00    300,000.00
  Excess      Maker   no               3  5,000,000.00        damages  1,250,000.00    750,000.00         0.00    750,000.00

Where the total goes
  Paid to the claimant        2,000,000.00
  Paid to defense counsel       300,000.00
  Settlement credits                  0.00
  The claimant can't recover          0.00
  Defense costs left unpaid           0.00
  Total                       2,300,000.00
