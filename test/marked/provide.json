{"name": "Provide for bad loans", "debit": {"Provisions": 100}, "credit": {"Allowance": 100}}
