{
  "current_year": 2027,
  "municipalities": ["A", "B"],
  "formulas": [{
    "from_year": 2025, "window_years": 1, "lag_years": 1,
    "payout_below": 100, "payout_rate": 50, "contribution_above": 100, "contribution_rate": 50
  }],
  "figures": [
    {"year": 2024, "municipalities": {
      "A": {"population": 1, "revenue": 0}, "B": {"population": 1, "revenue": 400}
    }},
    {"year": 2025, "municipalities": {
      "A": {"population": 1, "revenue": 0}, "B": {"population": 1, "revenue": 400}
    }}
  ],
  "transfers": [
    {"year": 2025, "canton": 0, "municipalities": {"A": 100, "B": -100}},
    {"year": 2026, "canton": 0, "municipalities": {"A": 100, "B": -100}}
  ],
  "settlements": [{
    "year": 2027,
    "corrections": [{"municipality": "A", "year": 2024, "revenue": 400}],
    "reopened": [{"year": 2025, "canton": 0, "municipalities": {"A": -100, "B": 100}}],
    "unpaid_years": [],
    "installments": [
      {"year": 2027, "canton": -50, "municipalities": {"A": -50, "B": 100}},
      {"year": 2028, "canton": 50, "municipalities": {"A": -50}}
    ]
  }],
  "corrections": [{"municipality": "A", "year": 2025, "revenue": 200}],
  "threshold": {"measure": "total_moved", "francs": 10},
  "phasing": {"yearly_limit": {"per_municipality": 60}, "max_years": 3}
}
