Who pays whom
  From   To                  Amount
  Acme   the claimant  4,970,000.00
  Bolt   the claimant    400,000.00
  Crane  the claimant  1,800,000.00
  Ember  the claimant  1,420,000.00
  Forge  the claimant    710,000.00

What each company really pays
  Company  Fault     Own share  Settlement      Judgment   Pays in all
  Acme       35%  3,500,000.00        0.00  4,970,000.00  4,970,000.00
  Bolt       25%  2,500,000.00        0.00    400,000.00    400,000.00
  Crane      15%  1,500,000.00        0.00  1,800,000.00  1,800,000.00
  Delta      10%  1,000,000.00  700,000.00          0.00    700,000.00
  Ember      10%  1,000,000.00        0.00  1,420,000.00  1,420,000.00
  Forge       5%    500,000.00        0.00    710,000.00    710,000.00

Settlements
  Company  Already paid      Credit
  Delta      700,000.00  700,000.00

Where the total goes
  Paid to the claimant         9,300,000.00
  Settlement credits             700,000.00
  The claimant can't recover           0.00
  Total                       10,000,000.00
