{
  "headings": {
    "assets": ["Cash", "Loans", "Allowance"],
    "liabilities": ["Savings"],
    "equity": ["Shares", "Reserves", "Undistributed"],
    "income": ["Interest"],
    "expenses": ["Costs", "Provisions"]
  },
  "deductions": ["Allowance"],
  "surplus_heading": "Undistributed",
  "bands": ["Strong", "Fair", "Weak"],
  "measures": [
    {
      "name": "Reserves to assets",
      "numerator": ["Reserves"],
      "denominator": ["Total assets"],
      "targets": {"Strong": {"at_least": 12}, "Fair": {"at_least": 10}},
      "critical": {"needs": "Fair", "ceiling": "Weak"}
    },
    {
      "name": "Loan cover",
      "numerator": ["-Allowance"],
      "denominator": ["Loans"],
      "targets": {"Strong": {"at_least": 5}, "Fair": {"at_least": 2}}
    },
    {
      "name": "Return on assets",
      "numerator": ["Net surplus"],
      "denominator": ["Total assets"],
      "targets": {"Strong": {"at_least": 4}, "Fair": {"at_least": 2}}
    }
  ]
}
