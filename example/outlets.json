[
  {
    "name": "pazar",
    "format": "csv",
    "grades": [
      {"label": "Sıfır Gibi", "at_least": "like_new"},
      {"label": "İyi", "at_least": "good"},
      {"label": "Yıpranmış", "at_least": "poor"}
    ],
    "categories": {"Edebiyat/Roman": "Kitap > Roman"},
    "default_category": "Kitap > Diğer",
    "limits": {"title": 60, "description": 300},
    "title_case": "upper"
  },
  {
    "name": "vitrin",
    "format": "json",
    "grades": [
      {"label": "A", "at_least": "like_new"},
      {"label": "B", "at_least": "good"}
    ],
    "categories": {"Edebiyat": "100", "Tarih": "200"},
    "required": ["author", "publisher", "year"],
    "limits": {"unit": "bytes", "title": 55, "description": 120, "publisher": 20},
    "takes_sets": false
  }
]
