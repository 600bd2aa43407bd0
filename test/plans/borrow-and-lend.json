{
  "name": "Borrow and lend",
  "steps": [
    {
      "remedy": {
        "name": "Borrow from the federation",
        "debit": {"Cash": 100},
        "credit": {"Borrowing": 100}
      },
      "amount": 100000000
    },
    {
      "remedy": {
        "name": "Lend to members",
        "debit": {"Current loans": 100},
        "credit": {"Cash": 100},
        "round_to": 100000000
      },
      "measure": "Loans to assets",
      "band": "Strong"
    }
  ]
}
