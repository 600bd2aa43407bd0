{"name": "Take in new savings", "debit": {"Cash": 100}, "credit": {"Savings": 100}}
