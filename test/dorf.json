{
  "current_year": 2027,
  "municipalities": ["Au", "Berg", "Dorf"],
  "mergers": [{"year": 2026, "dissolved": ["Dorf"], "successors": {"Ost": 999, "West": 1}}],
  "current_municipalities": ["Au", "Berg", "Ost", "West"],
  "formulas": [{
    "from_year": 2026, "window_years": 1, "lag_years": 1,
    "payout_below": 100, "payout_rate": 80, "contribution_above": 100, "contribution_rate": 80
  }],
  "figures": [{"year": 2025, "municipalities": {
    "Au": {"population": 1000, "revenue": 2500000},
    "Berg": {"population": 1000, "revenue": 4400000},
    "Dorf": {"population": 400, "revenue": 800000}
  }}],
  "transfers": [{"year": 2026, "canton": -1, "municipalities": {
    "Au": 566667, "Berg": -953333, "Ost": 387307, "West": -640
  }}],
  "corrections": [{"municipality": "Berg", "year": 2025, "revenue": 4500000}],
  "threshold": {"measure": "largest_difference", "francs": 1},
  "phasing": {"yearly_limit": {"per_resident": 100}, "max_years": 5}
}
