{
  "first_year": 2024,
  "terms": {
    "hurdles": { "percent_of_budget": 85, "guest_score": 7, "days_in_post": 90 },
    "profit_bands": [
      { "from_percent_of_budget": 95, "pays": 20 },
      { "from_percent_of_budget": 100, "pays": 40 }
    ],
    "guest_bands": [
      { "from_score": 8, "pays": 20 },
      { "from_score": 9, "pays": 30 }
    ],
    "rank_by": "percent_of_budget",
    "rank_bands": [
      { "down_to_rank": 1, "pays": 40 },
      { "down_to_rank": 2, "pays": 20 }
    ]
  },
  "schedule": [
    { "months_after_year_end": 3, "percent": 60 },
    { "months_after_year_end": 15, "percent": 20 },
    { "months_after_year_end": 27, "percent": 20 }
  ],
  "reclaim_within_months": 12,
  "protected": ["Chloe Park"]
}
