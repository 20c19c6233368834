Who pays whom
  From   To                  Amount
  Acme   the claimant  4,550,000.00
  Bolt   the claimant    400,000.00
  Crane  the claimant  1,800,000.00
  Delta  the claimant  1,300,000.00
  Ember  the claimant  1,300,000.00
  Forge  the claimant    650,000.00

What each company really pays
  Company  Fault     Own share   Pays in all
  Acme       35%  3,500,000.00  4,550,000.00
  Bolt       25%  2,500,000.00    400,000.00
  Crane      15%  1,500,000.00  1,800,000.00
  Delta      10%  1,000,000.00  1,300,000.00
  Ember      10%  1,000,000.00  1,300,000.00
  Forge       5%    500,000.00    650,000.00

Where the total goes
  Paid to the claimant        10,000,000.00
  The claimant can't recover           0.00
  Total                       10,000,000.00
