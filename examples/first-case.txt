Who pays whom
  From     To                Amount
  Maker    the claimant  500,000.00
  Shop     the claimant  500,000.00
  Insurer  Maker         300,000.00

What each company really pays
  Company  Fault   Own share  Settlement    Judgment  Defense  Indemnities  Pays in all
  Maker      60%  600,000.00        0.00  500,000.00     0.00  -300,000.00   200,000.00
  Shop       40%  400,000.00        0.00  500,000.00     0.00         0.00   500,000.00
  Insurer     0%        0.00        0.00        0.00     0.00   300,000.00   300,000.00

Indemnities
  Indemnitor  Covers  Circular  Priority         Cap        Pays
  Insurer     Maker   no               1  300,000.00  300,000.00

Where the total goes
  Paid to the claimant        1,000,000.00
  Paid to defense counsel             0.00
  Settlement credits                  0.00
  The claimant can't recover          0.00
  Defense costs left unpaid           0.00
  Total                       1,000,000.00
