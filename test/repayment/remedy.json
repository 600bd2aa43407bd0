{"name": "Repay the federation", "debit": {"Borrowing": 100}, "credit": {"Cash": 100}}
