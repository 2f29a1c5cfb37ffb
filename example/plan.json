{
  "places": ["delta/ashford", "delta/brook"],
  "items": ["blanket", "water"],
  "kits": { "family": { "blanket": 2, "water": 20 } },
  "periods": { "first-response": "2099-01-01T00:00:00Z" },
  "warehouses": { "north": "http://127.0.0.1:8700/north", "south": "http://127.0.0.1:8700/south" }
}
