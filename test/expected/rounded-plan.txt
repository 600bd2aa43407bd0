Plan: Back to Fair in round sums

Step 1: Sell spare equipment at 80% of its book value
It takes UGX 7,733,429 to bring Cash to savings to Fair.
Rounded up, that is UGX 8,000,000.

Journal entry      Debit     Credit
Cash           6,400,000
Losses         1,600,000
Equipment                 8,000,000

Measure             Before   After  Band
Reserves to assets   8.75%   8.78%  still Weak
Cash to savings     13.07%  15.07%  Weak -> Fair (helped)
Loans overdue        4.46%   4.46%  still Strong
Loans to assets     78.03%  78.28%  still Strong
Return on assets     2.11%   1.80%  Fair -> Weak (harmed)
Dividend rate       13.44%  13.44%  still Strong

Overall band: still Weak
The measures average Fair.
Reserves to assets is critical and does not reach Fair, so the overall band is at most Weak.

Step 2: Retain surplus instead of paying it out as dividends
It takes UGX 6,071,326 to bring the overall band to Fair.
Rounded up, that is UGX 6,100,000.

Journal entry           Debit     Credit
Proposed dividends  6,100,000
Reserves                       6,100,000

Measure             Before   After  Band
Reserves to assets   8.78%  10.01%  Weak -> Fair (helped)
Cash to savings     15.07%  15.07%  still Fair
Loans overdue        4.46%   4.46%  still Strong
Loans to assets     78.28%  78.28%  still Strong
Return on assets     1.80%   1.80%  still Weak
Dividend rate       13.44%   6.88%  Strong -> Weak (harmed)

Overall band: Weak -> Fair
The measures average Fair.

The whole plan

Journal entry           Debit     Credit
Cash                6,400,000
Proposed dividends  6,100,000
Losses              1,600,000
Equipment                      8,000,000
Reserves                       6,100,000

Measure             Before   After  Band
Reserves to assets   8.75%  10.01%  Weak -> Fair (helped)
Cash to savings     13.07%  15.07%  Weak -> Fair (helped)
Loans overdue        4.46%   4.46%  still Strong
Loans to assets     78.03%  78.28%  still Strong
Return on assets     2.11%   1.80%  Fair -> Weak (harmed)
Dividend rate       13.44%   6.88%  Strong -> Weak (harmed)

Overall band: Weak -> Fair
The measures average Fair.

Step 1's goal, Cash to savings at Fair, is met.
Step 2's goal, the overall band at Fair, is met.
