{
  "year": 2027,
  "corrections": [
    {
      "municipality": "Oberried",
      "year": 2021,
      "revenue": 1742000
    }
  ],
  "reopened": [
    {
      "year": 2023,
      "canton": 89868,
      "municipalities": {
        "Aarwil": 33395,
        "Goldküste": 9607,
        "Hinterried": 2465,
        "Oberried": -138913,
        "Tobel": 3578
      }
    },
    {
      "year": 2024,
      "canton": 89870,
      "municipalities": {
        "Aarwil": 33397,
        "Goldküste": 9606,
        "Ried": -136451,
        "Tobel": 3578
      }
    },
    {
      "year": 2025,
      "canton": 89873,
      "municipalities": {
        "Aarwil": 33398,
        "Goldküste": 9605,
        "Ried": -136454,
        "Tobel": 3578
      }
    }
  ],
  "unpaid_years": [],
  "installments": [
    {
      "year": 2027,
      "canton": -3291,
      "municipalities": {
        "Aarwil": 107345,
        "Goldküste": 28818,
        "Ried": -136451,
        "Seedorf": 3579
      }
    },
    {
      "year": 2028,
      "canton": 136451,
      "municipalities": {
        "Ried": -136451
      }
    },
    {
      "year": 2029,
      "canton": 136451,
      "municipalities": {
        "Ried": -136451
      }
    }
  ]
}
