{"county": "alder", "edition": "2027-01-04", "total": 3, "segments": [
  {"id": "A1", "street": "County Line Road",
   "left": {"town": "Millton", "from": 101, "to": 299, "station": "1"},
   "right": {"town": "Fairview", "from": 100, "to": 298}},
  {"id": "A2", "street": "King Boulevard",
   "left": {"town": "Millton", "from": 1, "to": 99, "station": "2"},
   "right": {"town": "Millton", "from": 2, "to": 98, "station": "2"}},
  {"id": "A3", "street": "North Main Street",
   "left": {"town": "Millton", "from": 1, "to": 49, "station": "1"}}
]}
