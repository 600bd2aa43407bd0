Account,Heading,Debit,Credit
Bank,Cash,10000000000,
Loans,Loans,90000000000,
Savings,Savings,,82000000000
Shares,Shares,,18000000000
