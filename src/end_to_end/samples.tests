// The inputs that these tests share.
import server/scenarios { write_file }
import ../helpers { book, outlet_json }
import ./running { feed_headings, write_inputs }

pub const example_stock: [u8] = embed "../../example/stock.json"
pub const example_outlets: [u8] = embed "../../example/outlets.json"

pub const example_summary = """
  pazar: 4 listings; 0 copies and 0 sets held back
  vitrin: 2 listings; 4 copies and 1 set held back

  """

pub fn write_example() {
  write_file("stock", example_stock)
  write_file("outlets", example_outlets)
}

pub const empty_stock = `{"editions": [], "copies": []}`

pub fn shop_book(id: Str, edition: Str, fields: Str, grade: Str = "good") -> Text {
  book(id, edition, fields, grade, seller: "Ada Sahaf")
}

pub fn semaver(fields: Str = "") -> Text {
  "\{\"id\": \"semaver\", \"title\": \"Semaver\"{fields}}"
}

pub fn memed(volume_count: Int) -> Text {
  `{"id": "memed", "title": "İnce Memed", "authors": ["Yaşar Kemal"], "volume_count": `
    + "{volume_count}}"
}

pub const nutuk_in_two = `{"id": "nutuk", "title": "Nutuk", "volume_count": 2}`

pub fn shop_outlets() -> List<Text> {
  [outlet_json("pazar"), outlet_json("vitrin", fields: `, "takes_sets": false`, format: :json)]
}

// Two single copies, and a set of three in which K6 has no price of its own.
pub fn write_shop(
  k2_price: Int = 120,
  is_k4_in_set: Bool = true,
  more_copies: [Text] = [],
  more_sets: Str = "",
  outlet_list: [Text] = shop_outlets(),
) {
  k4_set = if is_k4_in_set { `"set": "T1", ` } else { "" }
  copies: List<Text> = [
    shop_book("K1", "semaver", `"price": 90`),
    shop_book("K2", "semaver", "\"price\": {k2_price}"),
    shop_book("K4", "memed", k4_set + `"volumes": [1], "price": 280`),
    shop_book("K5", "memed", `"set": "T1", "volumes": [2], "price": 250`),
    shop_book("K6", "memed", `"set": "T1", "volumes": [3]`),
  ]
  editions = "{semaver()}, {memed(3)}, " + `{"id": "nutuk", "title": "Nutuk"}`
  write_inputs(
    editions,
    copies + more_copies,
    `{"id": "T1", "price": 750}` + more_sets,
    outlet_list,
  )
}

pub table Sale | id: Str {
  single       | "K1"
  another      | "K2"
  volume       | "K4"
  set          | "T1"
}

// The first letter of the sets' ids and the volumes'.
pub table Accent | letter: Str {
  composed       | "Ş"
  apart          | "S\u{327}"
}

pub const old_k1 = "K1,Ada Sahaf,Semaver,,,,,,,,,,Kitap,İyi,90.00,Semaver.,K1\r\n"

pub const old_csv: Text = feed_headings
  + "T1,Ada Sahaf,İnce Memed 2/3 Cilt - Yaşar Kemal (EKSİK CİLT),Yaşar Kemal,,,,,,,,,Kitap,İyi,"
  + "750.00,Eksik cilt: 3 (tamamı 3 cilt). İnce Memed. Yaşar Kemal.,K4 K5\r\n"
  + old_k1

pub const old_json = `
  [{"id": "T1", "seller": "Ada Sahaf", "title": "İnce Memed 2/3 Cilt - Yaşar Kemal (EKSİK CİLT)",
   "author": "Yaşar Kemal", "category": "Kitap", "grade": "İyi", "price": 750.00,
   "description": "Eksik cilt: 3 (tamamı 3 cilt). İnce Memed. Yaşar Kemal.", "copies": ["K4", "K5"]},
  {"id": "K1", "seller": "Ada Sahaf", "title": "Semaver", "category": "Kitap", "grade": "İyi",
   "price": 90.00, "description": "Semaver.", "copies": ["K1"]}]
  `

pub fn damaged(source: [u8], position: u16, new_byte: u8?) -> List<u8> {
  var bytes = copy source
  index = Int(position) % bytes.size
  if new_byte is some(byte) { bytes[index] = byte } else { _ = bytes.remove(index) }
  bytes
}
