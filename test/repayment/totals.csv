Account,Heading,Debit,Credit
Bank,Cash,30000000,
Loans,Loans,70000000,
Savings,Savings,,75000000
Federation loan,Borrowing,,5000000
Shares,Shares,,18000000
Interest on loans,Interest,,3000000
Interest to the federation,Interest on borrowing,1000000,
