{
  "name": "Nothing to round",
  "steps": [
    {
      "remedy": {
        "name": "Sell spare equipment at 80% of its book value",
        "debit": {"Cash": 80, "Losses": 20},
        "credit": {"Equipment": 100},
        "at_most": 20000000,
        "round_to": 100000
      },
      "amount": 7812345
    },
    {
      "remedy": {
        "name": "Sell spare equipment at 80% of its book value",
        "debit": {"Cash": 80, "Losses": 20},
        "credit": {"Equipment": 100},
        "at_most": 20000000,
        "round_to": 100000
      },
      "measure": "Cash to savings",
      "band": "Fair"
    }
  ]
}
