{
  "current_year": 2027,
  "municipalities": ["Aarwil", "Goldküste", "Hinterried", "Oberried", "Seedorf", "Tobel"],
  "mergers": [
    {"year": 2024, "dissolved": ["Hinterried", "Oberried"], "successors": {"Ried": 1}},
    {"year": 2027, "dissolved": ["Tobel"], "successors": {"Aarwil": 2, "Seedorf": 1}}
  ],
  "formulas": [
    {
      "from_year": 2023, "window_years": 3, "lag_years": 2,
      "payout_below": 90, "payout_rate": 80,
      "contribution_above": 100, "contribution_rate": 30,
      "canton_share": 25
    }
  ],
  "corrections": [{"municipality": "Oberried", "year": 2021, "revenue": 1742000}],
  "threshold": {"measure": "largest_difference", "francs": 10000},
  "phasing": {"yearly_limit": {"per_resident": 150}, "max_years": 5},
  "figures": [
    {"year": 2019, "municipalities": {
      "Aarwil": {"population": 4200, "revenue": 10920000},
      "Goldküste": {"population": 2900, "revenue": 18220700},
      "Hinterried": {"population": 310, "revenue": 474300},
      "Oberried": {"population": 640, "revenue": 1131200},
      "Seedorf": {"population": 7800, "revenue": 27300000},
      "Tobel": {"population": 450, "revenue": 880600}
    }},
    {"year": 2020, "municipalities": {
      "Aarwil": {"population": 4228, "revenue": 11267600},
      "Goldküste": {"population": 2919, "revenue": 18073000},
      "Hinterried": {"population": 312, "revenue": 489100},
      "Oberried": {"population": 644, "revenue": 1166400},
      "Seedorf": {"population": 7852, "revenue": 28169000},
      "Tobel": {"population": 453, "revenue": 873600}
    }},
    {"year": 2021, "municipalities": {
      "Aarwil": {"population": 4256, "revenue": 11618900},
      "Goldküste": {"population": 2938, "revenue": 18638700},
      "Hinterried": {"population": 314, "revenue": 485100},
      "Oberried": {"population": 648, "revenue": 1202000},
      "Seedorf": {"population": 7904, "revenue": 29047200},
      "Tobel": {"population": 456, "revenue": 901100}
    }},
    {"year": 2022, "municipalities": {
      "Aarwil": {"population": 4284, "revenue": 11973800},
      "Goldküste": {"population": 2957, "revenue": 19210200},
      "Hinterried": {"population": 316, "revenue": 500100},
      "Oberried": {"population": 652, "revenue": 1192300},
      "Seedorf": {"population": 7956, "revenue": 29934400},
      "Tobel": {"population": 459, "revenue": 928800}
    }},
    {"year": 2023, "municipalities": {
      "Aarwil": {"population": 4312, "revenue": 11883900},
      "Goldküste": {"population": 2976, "revenue": 19787400},
      "Hinterried": {"population": 318, "revenue": 515200},
      "Oberried": {"population": 656, "revenue": 1228400},
      "Seedorf": {"population": 8008, "revenue": 29709700},
      "Tobel": {"population": 462, "revenue": 956800}
    }},
    {"year": 2024, "municipalities": {
      "Aarwil": {"population": 4340, "revenue": 12243100},
      "Goldküste": {"population": 2995, "revenue": 19639700},
      "Ried": {"population": 980, "revenue": 1795100},
      "Seedorf": {"population": 8060, "revenue": 30607800},
      "Tobel": {"population": 465, "revenue": 949800}
    }}
  ],
  "transfers": [
    {"year": 2023, "canton": -1593839, "municipalities": {
      "Aarwil": 2169766, "Goldküste": -2275749, "Hinterried": 439104, "Oberried": 770423, "Tobel": 490295
    }},
    {"year": 2024, "canton": -1659778, "municipalities": {
      "Aarwil": 2186851, "Goldküste": -2289318, "Ried": 1252864, "Tobel": 509381
    }},
    {"year": 2025, "canton": -1683028, "municipalities": {
      "Aarwil": 2272992, "Goldküste": -2389085, "Ried": 1285089, "Tobel": 514032
    }},
    {"year": 2026, "canton": -1709203, "municipalities": {
      "Aarwil": 2313731, "Goldküste": -2429973, "Ried": 1302200, "Tobel": 523245
    }}
  ]
}
