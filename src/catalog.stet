// The printable catalog: all that's for sale, by title in Turkish alphabetical order.
import markup
import ./alphabet
import ./descriptions
import ./offers { Item, Items, Offer }
import ./prices { Price }
import ./sales { Sales }
import ./stock { Id, Stock }
import ./title_words

const style: Html = embed "catalog_style.html"

pub fn page(items: Items) -> Html {
  var sections = List<Html>()
  for group in entries(items).chunks_by(offer => alphabet.heading(offer.title.value)) {
    articles = group.map(offer => article(offer))
    sections.push("<h2>{alphabet.heading(group[0].title.value)}</h2>\n{articles}")
  }

  """
    <!doctype html>
    <html lang="tr">
    <meta charset="utf-8">
    <title>Sahaf Kataloğu</title>
    {style}
    <h1>Sahaf Kataloğu</h1>
    <main>
    {sections}</main>
    </html>

    """
}

spec fn ready_offers(items: [Item]) -> [Offer] {
  items.flat_map(item => if item.outcome is :ready(offer) { [offer] } else { [] })
}

spec fn is_offered_in_a_set(id: Id, sets: [Item]) -> Bool {
  any set in sets {
    set.outcome is :ready(offer) and any book in offer.books { book.id == id }
  }
}

spec fn is_alphabetical(listed: [Offer]) -> Bool {
  every at in 1..listed.size {
    alphabet.sort_key(listed[at - 1].title.value) <= alphabet.sort_key(listed[at].title.value)
  }
}

// As in a feed, a copy is only on its own if its set isn't for sale.
fn entries(items: Items) -> List<Offer> {
  claim is_alphabetical(result)

  // Each thing for sale is there once, and nothing else is.
  claim is_permutation(
    result,
    ready_offers(items.sets)
      + ready_offers(items.copies).filter(single => not is_offered_in_a_set(single.id, items.sets)),
  )

  // No entry has a copy that's been sold.
  claim every stock: Stock {
    every sold: Sales {
      if items.are_of(stock, sold) {
        every offer in result { offer.is_unsold(sold) }
      }
    }
  }

  sets = for_sale(items.sets)
  in_sets = Set.of(sets.flat_map(set => set.books.map(book => book.id)))
  singles = for_sale(items.copies).filter(single => not in_sets.has(single.id))
  prove every id: Id { in_sets.has(id) == is_offered_in_a_set(id, items.sets) }
  in_order(sets + singles)
}

fn in_order(take listed: List<Offer>) -> List<Offer> {
  claim is_alphabetical(result)
  claim is_permutation(result, old listed)

  // A key is costly, so each is worked out once.
  var keyed = List<(Place, Offer)>()
  for offer in take listed { keyed.push((place(offer), offer)) }

  spec unsorted = keyed
  prove is_strict_weak_order(keyed, (a, b) => a.0 < b.0)
  keyed.sort_with((a, b) => a.0 < b.0)

  // A place starts with the title's key, so the titles are in order too.
  prove every pair in keyed { pair.0.0 == alphabet.sort_key(pair.1.title.value) }

  // Sorting only moves the pairs, so it only moves their offers.
  prove identical(unsorted.map(pair => pair.1), old listed)
  proof permutation_map(keyed, unsorted, pair => pair.1)  // Without this, the search is slow.
  keyed.map(pair => pair.1)
}

fn for_sale(items: [Item]) -> List<Offer> {
  claim identical(result, ready_offers(items))

  items.filter_map(item => if item.outcome is :ready(offer) { offer } else { none })
}

type Place = (List<Int>, List<Int>, List<Int>, List<Int>, List<Int>)

fn place(offer: Offer) -> Place {
  (
    alphabet.sort_key(offer.title.value),
    alphabet.sort_key(descriptions.authors(offer)),
    offer.volumes().map(volume => Int(volume)).sorted(),
    alphabet.sort_key(offer.details.subtitle?.value else ""),
    alphabet.sort_key(offer.id),
  )
}

fn article(offer: Offer) -> Html {
  volumes = title_words.volume_label(offer)
  title = descriptions.full_title(offer) + if volumes.is_empty() { "" } else { ", {volumes}" }
  about =
    descriptions.edition_facts(offer) + descriptions.signatures(offer) + descriptions.notes(offer)
  """
    <article>
    <h3>{title}</h3>
    <p class="authors">{descriptions.authors(offer)}</p>
    <p>{about.join(" ")}</p>
    <p class="faults">{descriptions.disclosure(offer)}</p>
    <p class="sale"><span>{offer.grade().label} · {offer.seller().value} · {offer.id}</span> <b>{lira(offer.price)}</b></p>
    </article>

    """
}

// Turkish puts periods between thousands, and a comma before the kuruş.
fn lira(price: Price) -> Text {
  kurus = price.lira.units
  "{(kurus / 100).with_commas().replace(",", ".")},{(kurus % 100).zero_pad(2)} TL"
}
