// An engine is a raft's working parts, together with the reason why each moving stone moves.
import ./knots { has_knot }
import ./parts { Link, Part, possible_links }
import ./rulebook
import ./species { Species }
import ./stones { Stone }

// The links that carry a wave from a rocker out to one stone, in that order.
pub type Chain = List<Link>

// A stone that has no chain stands still.
type Chains = Map<Stone, Chain>

pub type Misfit = out_of_reach | taken | jams

pub type Engine { pub readonly parts: List<Part>, pub readonly chains: Chains }
  claim every part in @parts { part.is_within_reach() }
  claim every later in 0..@parts.size {
    every earlier in 0..later { @parts[earlier] != @parts[later] }
  }
  // The waves always move the rockers, and all other motion traces back to one of those.
  claim @chains.get(:bow) == some([]) and @chains.get(:stern) == some([])
  claim every stone, chain in @chains { stone.is_rocker() or is_fed(stone, chain, @parts, @chains) }
  // Motion crosses every link that it gets to, and no stone is driven in two ways.
  claim every link in possible_links {
    if link.is_made_by(@parts) { runs_freely(link, @chains) }
  }
  // There's no loop, moving or still, and nothing joins the two rockers.
  claim not rulebook.would_jam(@parts)

// Whether the chain is a moving neighbor's, with one more link that the parts really make.
spec fn is_fed(stone: Stone, chain: [Link], parts: [Part], chains: Chains) -> Bool {
  link = chain.last() else return false
  upstream = chains.get(link.across_from(stone)) else return false
  possible_links.has(link)
    and link.is_made_by(parts)
    and link.touches(stone)
    and chain == upstream + [link]
}

spec fn drives(link: Link, from: Stone, to: Stone, chains: Chains) -> Bool {
  upstream = chains.get(from) else return false
  downstream = chains.get(to) else return false
  downstream == upstream + [link]
}

spec fn runs_freely(link: Link, chains: Chains) -> Bool {
  (west, east) = (link.pair.west, link.pair.east)
  is_idle = not chains.has(west) and not chains.has(east)
  is_idle or drives(link, west, east, chains) or drives(link, east, west, chains)
}

pub fn Engine.new() -> Engine {
  var chains: Chains = Map()
  chains[:bow] = []
  chains[:stern] = []
  Engine { parts: [], chains }
}

pub fn Engine.moves(self, stone: Stone) -> Bool { @chains.has(stone) }

pub fn Engine.count(self, species: Species) -> Int {
  @parts.count(part => part.species() == species)
}

// Whether the waves reach this stone by way of this part.
pub fn Engine.is_driven_through(self, stone: Stone, part: Part) -> Bool {
  chain = @chains.get(stone) else return false
  chain.any(link => link.needs(part))
}

pub fn Engine.fit(edit self, part: Part) fails Misfit {
  // A part is refused only if no engine at all could have it along with these.
  claim succeeds == rulebook.can_work(old @parts + [part])
  claim if fails { identical(self, old self) } else { @parts == old @parts + [part] }

  // In a place that's free, that means a loop or a joining of the rockers, and nothing else.
  claim if part.is_within_reach() and not (old @parts).has(part) {
    fails == rulebook.would_jam(old @parts + [part])
  }

  // Whatever was running goes on running, for the same reason.
  claim every stone, chain in old @chains { @chains.get(stone) == chain }

  if not part.is_within_reach() { fail Misfit.out_of_reach }
  if @parts.has(part) { fail Misfit.taken }

  parts = @parts + [part]
  if has_knot(parts) { fail Misfit.jams }

  links = possible_links.filter(link => link.is_made_by(parts))
  var chains = @chains
  while links.first_where(link => is_frontier(link, chains)) is some(link) {
    invariant is_traced(chains, parts)

    from = if chains.has(link.pair.west) { link.pair.west } else { link.pair.east }
    chains[link.across_from(from)] = chains[from] + [link]
  }

  prove every link in links { runs_freely(link, chains) } by {
    runs_unless_jammed(link, chains, parts)
  }

  self = Engine { parts, chains }
}

spec fn is_traced(chains: Chains, parts: [Part]) -> Bool {
  chains.get(:bow) == some([])
    and chains.get(:stern) == some([])
    and every one, chain in chains { one.is_rocker() or is_fed(one, chain, parts, chains) }
}

// A link that drove a stone in a second way would make a knot with the chains of its two stones.
proof fn runs_unless_jammed(link: Link, chains: Chains, parts: [Part]) {
  require is_traced(chains, parts) and not rulebook.would_jam(parts)
  require possible_links.has(link) and link.is_made_by(parts) and not is_frontier(link, chains)

  claim runs_freely(link, chains)

  if not runs_freely(link, chains) {
    (west, east) = (link.pair.west, link.pair.east)
    knot =
      possible_links.filter(one => one == link or chains[west].has(one) or chains[east].has(one))
    chain_is_made(west, chains, parts)
    chain_is_made(east, chains, parts)
    chain_leads_on(west, link, knot, chains, parts)
    chain_leads_on(east, link, knot, chains, parts)
    prove rulebook.is_knot(knot)
    prove rulebook.is_knot_of(knot, parts)
  }
}

proof fn chain_is_made(stone: Stone, chains: Chains, parts: [Part]) {
  require is_traced(chains, parts) and chains.has(stone)
  decreases chains[stone].size

  claim every link in chains[stone] { possible_links.has(link) and link.is_made_by(parts) }

  if chains[stone].last() is some(link) { chain_is_made(link.across_from(stone), chains, parts) }
}

// A chain has no loose end, once another link goes onward from its stone.
proof fn chain_leads_on(stone: Stone, onward: Link, knot: [Link], chains: Chains, parts: [Part]) {
  require is_traced(chains, parts) and chains.has(stone)
  require knot.has(onward) and onward.touches(stone) and chains[stone].last() != some(onward)
  require every link in chains[stone] { knot.has(link) }
  decreases chains[stone].size

  claim rulebook.leads_on(onward, stone, knot)
  claim every link in chains[stone] {
    rulebook.leads_on(link, link.pair.west, knot) and rulebook.leads_on(link, link.pair.east, knot)
  }

  if chains[stone].last() is some(link) {
    chain_leads_on(link.across_from(stone), link, knot, chains, parts)
  }
}

fn is_frontier(link: Link, chains: Chains) -> Bool {
  chains.has(link.pair.west) != chains.has(link.pair.east)
}

// The engine as it would be with one more part, or none if that wouldn't fit.
pub fn Engine.plus(self, part: Part) -> Engine? {
  var trial = self
  trial.fit(part) catch _ { return none }
  trial
}

// The fitted parts that would make one loop with this one, or one path between the rockers.
pub fn Engine.would_jam_with(self, part: Part) -> List<Part> {
  if not has_knot(@parts + [part]) { return [] }
  var needed = @parts
  for spared in @parts {
    fewer = needed.filter(other => other != spared)
    if has_knot(fewer + [part]) { needed = fewer }
  }

  needed
}

// Removing a part stops exactly what it drove, and leaves the rest running as it was.
pub fn Engine.pull(edit self, part: Part) {
  claim every other: Part {
    @parts.has(other) == (other != part and (old @parts).has(other))
  }

  claim every stone: Stone {
    if (old self).is_driven_through(stone, part) {
      not @moves(stone)
    } else {
      @chains.get(stone) == (old @chains).get(stone)
    }
  }

  // It can always go back.
  claim if (old @parts).has(part) { not rulebook.would_jam(@parts + [part]) }

  if @parts.find(part) is some(at) { _ = @parts.remove(at) }
  @chains.retain((_, chain) => not chain.any(link => link.needs(part)))

  // A chain that doesn't need the part is fed by one that doesn't either.
  prove every stone, chain in @chains {
    if not stone.is_rocker() { is_fed(stone, chain, @parts, @chains) }
  } by {
    prove is_fed(stone, chain, old @parts, old @chains)
    link = chain[chain.size - 1]
    upstream = (old @chains)[link.across_from(stone)]
    prove chain == upstream + [link]
    prove not upstream.any(one => one.needs(part)) and not link.needs(part)
    prove @chains.get(link.across_from(stone)) == upstream
  }

  proof fewer_parts_run(@parts, old @parts)
  proof if (old @parts).has(part) { fewer_parts_run(@parts + [part], old @parts) }
}

proof fn fewer_parts_run(fewer: [Part], parts: [Part]) {
  require not rulebook.would_jam(parts) and every part in fewer { parts.has(part) }

  claim not rulebook.would_jam(fewer)
}

pub fn Engine.minus(self, part: Part) -> Engine {
  var trial = self
  trial.pull(part)
  trial
}

// The rocker at the far end of a stone's chain.
pub fn rocker_of(stone: Stone, chain: [Link]) -> Stone {
  var upstream = stone
  for link in reverse chain { upstream = link.across_from(upstream) }
  upstream
}
