{
  "headings": {
    "assets": ["Cash", "Current loans", "Overdue loans", "Equipment"],
    "liabilities": ["Savings", "Borrowing", "Proposed dividends"],
    "equity": ["Shares", "Reserves"],
    "income": ["Loan income", "Other income"],
    "expenses": ["Interest paid", "Running costs", "Losses"]
  },
  "bands": ["Strong", "Fair", "Weak", "Distressed"],
  "measures": [
    {
      "name": "Reserves to assets",
      "numerator": ["Reserves"],
      "denominator": ["Total assets"],
      "targets": {"Strong": {"at_least": 12}, "Fair": {"at_least": 10}, "Weak": {"at_least": 5}},
      "weight": 2,
      "critical": {"needs": "Fair", "ceiling": "Weak"}
    },
    {
      "name": "Cash to savings",
      "numerator": ["Cash"],
      "denominator": ["Savings"],
      "targets": {"Strong": {"at_least": 20}, "Fair": {"at_least": 15}, "Weak": {"at_least": 10}},
      "critical": {"needs": "Fair", "ceiling": "Fair"}
    },
    {
      "name": "Loans overdue",
      "numerator": ["Overdue loans"],
      "denominator": ["Current loans", "Overdue loans"],
      "targets": {"Strong": {"at_most": 5}, "Fair": {"at_most": 10}, "Weak": {"at_most": 20}}
    },
    {
      "name": "Loans to assets",
      "numerator": ["Current loans", "Overdue loans"],
      "denominator": ["Total assets"],
      "targets": {
        "Strong": {"at_least": 70, "at_most": 80},
        "Fair": {"at_least": 60, "at_most": 85},
        "Weak": {"at_least": 50, "at_most": 90}
      }
    },
    {
      "name": "Return on assets",
      "numerator": ["Net surplus"],
      "denominator": ["Total assets"],
      "targets": {"Strong": {"at_least": 4}, "Fair": {"at_least": 2}, "Weak": {"at_least": 0}}
    },
    {
      "name": "Dividend rate",
      "numerator": ["Proposed dividends"],
      "denominator": ["Shares"],
      "targets": {"Strong": {"at_least": 12}, "Fair": {"at_least": 7.5}, "Weak": {"at_least": 2}}
    }
  ]
}
