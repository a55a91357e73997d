{
  "hourly_rate": 16.50,
  "share_percent": 12,
  "wholesale_markup_percent": 15,
  "retail_markup_percent": 60,
  "yarn_waste_percent": 10,
  "yarns": {
    "white": { "meters": 7600, "price": 70 },
    "red": { "meters": 7600, "price": 95 },
    "añil": { "meters": 7600, "price": 180 },
    "gold": { "meters": 400, "price": 14.50 }
  }
}
