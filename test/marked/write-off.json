{"name": "Write off bad loans", "debit": {"Allowance": 100}, "credit": {"Loans": 100}}
