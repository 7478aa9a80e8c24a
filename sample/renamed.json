{
  "entrances": {"KB": "bus stop", "RW": "railway"},
  "paths": {
    "Market Lane": {"junctions": {"bus stop": 0, "pump": 40, "clinic": 90}},
    "Pump Alley": {"junctions": {"pump": 0, "mango tree": 30}},
    "Clinic Path": {"junctions": {"clinic": 0}},
    "River Walk": {"junctions": {"mango tree": 25, "railway": 140}}
  },
  "doors": {
    "Zawadi": {"path": "Market Lane", "at": 10},
    "Baraka": {"path": "Market Lane", "at": 22.5},
    "Chebet": {"path": "Pump Alley", "at": 12},
    "Daudi": {"path": "River Walk", "at": 5},
    "Esther": {"path": "River Walk", "at": 60},
    "Faraji": {"path": "Clinic Path", "at": 8},
    "Gathoni": {"path": "River Walk", "at": 40},
    "Hamisi": {"path": "Clinic Path", "at": 15}
  }
}
