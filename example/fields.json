{
  "sites": [
    {"name": "Araras", "room": 6, "standing": []},
    {"name": "Jaú", "room": 4, "standing": []},
    {"name": "Carpina", "room": 0, "standing": ["FE-2023"]},
    {"name": "Rio Largo", "room": 8, "standing": ["FE-2023"]}
  ]
}
