// Lemmas about the order of a site's links.
part of site

proof fn moves_to_front(front: [Link], order: [Link]) {
  claim every link: Link {
    rank(front + order, link)
      == if front.has(link) { rank(front, link) } else { front.size + rank(order, link) }
  }
}

// Copying a site's cables, with two instruments exchanged, can't close a loop.
proof fn exchange_keeps_order(
  original: Site,
  copied: Site,
  one: Serial,
  other: Serial,
  last: Link,
) {
  require every target, source in copied.cables {
    original.cables.get(exchanged(target, one, other)) == exchanged(source, one, other)
  }

  decreases rank(copied.order, last)

  claim every link in copied.route(last) {
    rank(original.order, exchanged(link, one, other))
      <= rank(original.order, exchanged(last, one, other))
  }

  if copied.cables.get(last) is some(source) {
    exchange_keeps_order(original, copied, one, other, source)
  }
}
