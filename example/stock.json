{
  "editions": [
    {"id": "saatleri", "title": "Saatleri Ayarlama Enstitüsü", "authors": ["Ahmet Hamdi Tanpınar"],
     "publisher": "Remzi Kitabevi", "year": 1961, "printing": 1, "category": "Edebiyat/Roman"},
    {"id": "memed", "title": "İnce Memed", "authors": ["Yaşar Kemal"], "volume_count": 4,
     "publisher": "Yapı Kredi Yayınları", "year": 2004, "category": "Edebiyat/Roman"},
    {"id": "calikusu", "title": "Çalıkuşu", "authors": ["Reşat Nuri Güntekin"],
     "publisher": "İnkılâp Kitabevi", "year": 1982, "binding": "Ciltli", "category": "Edebiyat/Roman"},
    {"id": "isik", "title": "Işık Doğudan Gelir", "authors": ["Cemil Meriç"],
     "publisher": "Pınar Yayınları", "year": 1984, "category": "Düşünce"}
  ],
  "sets": [
    {"id": "T1", "price": 750}
  ],
  "copies": [
    {"id": "K1", "seller": "Ada Sahaf", "edition": "saatleri", "grade": "very_good", "price": 18500,
     "signatures": [{"by": "author"}], "defects": [{"kind": "foxing"}]},
    {"id": "K2", "seller": "Ada Sahaf", "edition": "calikusu", "grade": "fair", "price": 60, "year": 1987,
     "defects": [{"kind": "missing_pages", "detail": "33-48"}]},
    {"id": "K3", "seller": "Ada Sahaf", "edition": "isik", "grade": "like_new", "price": 420.50},
    {"id": "K4", "seller": "Moda Kitap", "edition": "memed", "grade": "like_new", "set": "T1",
     "volumes": [1], "price": 280},
    {"id": "K5", "seller": "Moda Kitap", "edition": "memed", "grade": "good", "set": "T1",
     "volumes": [2], "defects": [{"kind": "underlining", "detail": "kurşun kalemle"}]},
    {"id": "K6", "seller": "Moda Kitap", "edition": "memed", "grade": "very_good", "set": "T1",
     "volumes": [4]}
  ]
}
