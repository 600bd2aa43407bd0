{
  "headings": {
    "assets": ["Cash", "Loans"],
    "liabilities": ["Savings", "Borrowing"],
    "equity": ["Shares"],
    "income": ["Interest"],
    "expenses": ["Interest on borrowing"]
  },
  "bands": ["Strong", "Fair", "Weak"],
  "measures": [
    {
      "name": "Cash to savings",
      "numerator": ["Cash"],
      "denominator": ["Savings"],
      "targets": {"Strong": {"at_least": 20}, "Fair": {"at_least": 15}}
    },
    {
      "name": "Cost of borrowing",
      "numerator": ["Interest on borrowing"],
      "denominator": ["Borrowing"],
      "targets": {"Strong": {"at_most": 10}, "Fair": {"at_most": 15}}
    }
  ]
}
