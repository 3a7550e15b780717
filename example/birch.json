{"county": "birch", "edition": "118", "total": 3, "segments": [
  {"id": "B1", "street": "CO LINE RD",
   "left": {"town": "FAIRVIEW", "from": 298, "to": 100, "station": "1"},
   "right": {"town": "MILLTON", "from": 299, "to": 251, "station": "1"}},
  {"id": "B2", "street": "MILL RD",
   "left": {"town": "MILLTON", "from": 91, "to": 199, "station": "3"}},
  {"id": "B3", "street": "N. MAIN ST",
   "left": {"town": "MILLTON", "from": 61, "to": 99, "station": "3"}}
]}
