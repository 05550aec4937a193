// The printable catalog: all that's for sale, by title in Turkish alphabetical order.
import markup
import ./alphabet
import ./descriptions
import ./offers { Item, Items, Offer }
import ./stock { Price }
import ./title_words

const style: Html = embed "catalog_style.html"

pub fn page(items: Items) -> Html {
  var sections = List<Html>()
  for group in entries(items).chunks_by(offer => alphabet.heading(offer.title.value)) {
    articles = group.map(offer => article(offer))
    sections.push("<h2>{alphabet.heading(group[0].title.value)}</h2>\n{articles}")
  }

  """
    <!doctype html>
    <html lang="tr">
    <meta charset="utf-8">
    <title>Sahaf Kataloğu</title>
    {style}
    <h1>Sahaf Kataloğu</h1>
    <main>
    {sections}</main>
    </html>

    """
}

// As in a feed, a copy is only on its own if its set isn't for sale.
fn entries(items: Items) -> List<Offer> {
  sets = for_sale(items.sets)
  in_sets = Set.of(sets.flat_map(set => set.books.map(book => book.id)))
  singles = for_sale(items.copies).filter(single => not in_sets.has(single.id))

  // A key is costly, so each is worked out once.
  var keyed = (sets + singles).map(offer => (place(offer), offer))
  keyed.sort_with((a, b) => a.0 < b.0)
  keyed.map(pair => pair.1)
}

fn for_sale(items: [Item]) -> List<Offer> {
  items.filter_map(item => if item.outcome is :ready(offer) { offer } else { none })
}

fn place(offer: Offer) -> (List<Int>, List<Int>, List<Int>, List<Int>) {
  (
    alphabet.sort_key(offer.title.value),
    alphabet.sort_key(descriptions.authors(offer)),
    offer.volumes().map(volume => Int(volume)).sorted(),
    alphabet.sort_key(offer.id),
  )
}

fn article(offer: Offer) -> Html {
  volumes = title_words.volume_label(offer)
  title = descriptions.full_title(offer) + if volumes.is_empty() { "" } else { ", {volumes}" }
  about =
    descriptions.edition_facts(offer) + descriptions.signatures(offer) + descriptions.notes(offer)
  """
    <article>
    <h3>{title}</h3>
    <p class="authors">{descriptions.authors(offer)}</p>
    <p>{about.join(" ")}</p>
    <p class="faults">{descriptions.disclosure(offer)}</p>
    <p class="sale"><span>{offer.grade().label} · {offer.seller().value} · {offer.id}</span> <b>{lira(offer.price)}</b></p>
    </article>

    """
}

// Turkish puts periods between thousands, and a comma before the kuruş.
fn lira(price: Price) -> Text {
  "{(price.units / 100).with_commas().replace(",", ".")},{(price.units % 100).zero_pad(2)} TL"
}
