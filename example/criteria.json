{
  "references": ["RB867515", "RB966928"],
  "candidates": ["C21-014", "C21-087", "C21-102", "C21-155", "C21-230"],
  "regions": [
    {"name": "São Paulo", "sites": ["Araras", "Jaú"]},
    {"name": "Nordeste", "sites": ["Carpina", "Rio Largo"]}
  ],
  "bars": [
    {"trait": "sugar_yield", "advance_at": 105, "drop_below": 97},
    {"trait": "sugar_content", "advance_at": 98, "drop_below": 94},
    {"trait": "ratooning", "advance_at": 97, "drop_below": 90}
  ],
  "diseases": [
    {"name": "smut", "disqualifying_score": 4},
    {"name": "orange rust", "disqualifying_score": 6}
  ],
  "evidence": {
    "references": 1,
    "harvests": 3,
    "sites_for_region": 2,
    "sites_for_wide": 3,
    "regions_for_wide": 2,
    "disease_sites": 2
  }
}
