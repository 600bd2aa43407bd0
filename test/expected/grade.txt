The figures balance to the shilling.

Heading                        UGX
Assets                 500,000,000
  Cash                  42,000,000
  Current loans        372,600,000
  Overdue loans         17,400,000
  Equipment             68,000,000
Liabilities            352,500,000
  Savings              320,000,000
  Borrowing             20,000,000
  Proposed dividends    12,500,000
Equity before surplus  136,750,000
  Shares                93,000,000
  Reserves              43,750,000
Income                  83,500,000
  Loan income           78,300,000
  Other income           5,200,000
Expenses                72,750,000
  Interest paid         21,600,000
  Running costs         47,650,000
  Losses                 3,500,000

Measure                     UGX       Out of   Ratio  Band
Reserves to assets   43,750,000  500,000,000   8.75%  Weak
Cash to savings      42,000,000  320,000,000  13.13%  Weak
Loans overdue        17,400,000  390,000,000   4.46%  Strong
Loans to assets     390,000,000  500,000,000  78.00%  Strong
Return on assets     10,750,000  500,000,000   2.15%  Fair
Dividend rate        12,500,000   93,000,000  13.44%  Strong

Overall band: Weak
The measures average Fair.
Reserves to assets is critical and does not reach Fair, so the overall band is at most Weak.
Cash to savings is critical and does not reach Fair, so the overall band is at most Fair.
