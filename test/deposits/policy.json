{
  "headings": {
    "assets": ["Cash", "Loans"],
    "liabilities": ["Savings"],
    "equity": ["Shares"]
  },
  "bands": ["Strong", "Fair", "Weak"],
  "measures": [
    {
      "name": "Cash to savings",
      "numerator": ["Cash"],
      "denominator": ["Savings"],
      "targets": {"Strong": {"at_least": 20}, "Fair": {"at_least": 15}}
    },
    {
      "name": "Loans to assets",
      "numerator": ["Loans"],
      "denominator": ["Total assets"],
      "targets": {"Strong": {"at_least": 70, "at_most": 80}, "Fair": {"at_least": 60, "at_most": 85}}
    },
    {
      "name": "Shares to assets",
      "numerator": ["Shares"],
      "denominator": ["Total assets"],
      "targets": {"Strong": {"at_least": 15}, "Fair": {"at_least": 10}}
    }
  ]
}
