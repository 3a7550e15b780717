{
  "counties": [
    {"name": "alder", "url": "http://127.0.0.1:8700/alder"},
    {"name": "birch", "url": "http://127.0.0.1:8700/birch"}
  ],
  "former_names": [
    {"town": "Millton", "former": "Mill Road", "current": "King Boulevard"}
  ],
  "agreements": [
    {"id": "BA-12", "town": "Millton", "street": "County Line Rd", "side": "odd",
     "from": 251, "to": 299, "station": "birch/1", "instead_of": ["alder/1"]}
  ]
}
