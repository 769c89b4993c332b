{
  "route": "blue",
  "zone": "Europe/London",
  "starts": ["07:10", "08:10", "09:10", "10:10", "10:40"],
  "last_bus_minutes": 90,
  "stops": [
    { "name": "depot", "minutes": 0, "alighting": 0 },
    { "name": "market", "minutes": 10, "alighting": 4 },
    { "name": "school", "minutes": 18, "slack": 1, "alighting": 10 },
    { "name": "station", "minutes": 30, "slack": 3, "alighting": 8 },
    { "name": "hospital", "minutes": 42, "slack": 2, "alighting": 12 }
  ]
}
