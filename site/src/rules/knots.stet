// Finds what jams an engine. A knot is a set of links with no loose end, so it holds a loop or a
// path from one rocker to the other.
import ./parts { Link, Part, possible_links }
import ./rulebook
import ./stones { Stone }

fn is_loose(link: Link, links: [Link]) -> Bool {
  ends_at(link.pair.west, link, links) or ends_at(link.pair.east, link, links)
}

fn ends_at(stone: Stone, link: Link, links: [Link]) -> Bool {
  not stone.is_rocker() and not links.any(other => other.touches(stone) and other != link)
}

// Trims loose ends until there are none, which leaves every knot and nothing else.
fn knotted(take links: List<Link>) -> List<Link> {
  claim result.is_empty() or rulebook.is_knot(result)
  claim every link in result { (old links).has(link) }
  claim keeps_knots(old links, result)

  while links.first_where(link => is_loose(link, links)) is some(loose) {
    invariant keeps_knots(old links, links)

    links = links.filter(link => link != loose)
  }

  links
}

spec fn keeps_knots(whole: [Link], kept: [Link]) -> Bool {
  every knot: List<Link> {
    if rulebook.is_knot(knot) and knot.all(link => whole.has(link)) {
      knot.all(link => kept.has(link))
    }
  }
}

pub fn has_knot(parts: [Part]) -> Bool {
  claim result == rulebook.would_jam(parts)

  knot = knotted(possible_links.filter(link => link.is_made_by(parts)))
  prove knot.is_empty() or rulebook.is_knot_of(knot, parts)
  not knot.is_empty()
}
