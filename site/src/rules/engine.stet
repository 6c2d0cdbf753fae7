// An engine is a raft's working parts, together with the reason why each moving stone moves.
import ./parts { Link, Part, possible_links }
import ./rulebook
import ./species { Species }
import ./stones { Stone }

// The links that carry a wave from a rocker out to one stone, in that order.
pub type Chain = List<Link>

// A stone that has no chain stands still.
type Chains = Map<Stone, Chain>

pub type Misfit = out_of_reach | taken | jams

pub type Engine { pub readonly parts: List<Part>, pub readonly chains: Chains }
  claim every part in @parts { part.is_within_reach() }
  claim every later in 0..@parts.size {
    every earlier in 0..later { @parts[earlier] != @parts[later] }
  }
  // The waves always move the rockers, and all other motion traces back to one of those.
  claim @chains.get(:bow) == some([]) and @chains.get(:stern) == some([])
  claim every stone, chain in @chains { stone.is_rocker() or is_fed(stone, chain, @parts, @chains) }
  // Motion crosses every link that it gets to, and no stone is driven in two ways.
  claim every link in possible_links {
    if link.is_made_by(@parts) { runs_freely(link, @chains) }
  }

// Whether the chain is a moving neighbor's, with one more link that the parts really make.
spec fn is_fed(stone: Stone, chain: [Link], parts: [Part], chains: Chains) -> Bool {
  link = chain.last() else return false
  upstream = chains.get(link.across_from(stone)) else return false
  possible_links.has(link)
    and link.is_made_by(parts)
    and link.touches(stone)
    and chain == upstream + [link]
}

fn drives(link: Link, from: Stone, to: Stone, chains: Chains) -> Bool {
  upstream = chains.get(from) else return false
  downstream = chains.get(to) else return false
  downstream == upstream + [link]
}

fn runs_freely(link: Link, chains: Chains) -> Bool {
  (west, east) = (link.pair.west, link.pair.east)
  is_idle = not chains.has(west) and not chains.has(east)
  is_idle or drives(link, west, east, chains) or drives(link, east, west, chains)
}

pub fn Engine.new() -> Engine {
  var chains: Chains = Map()
  chains[:bow] = []
  chains[:stern] = []
  Engine { parts: [], chains }
}

pub fn Engine.moves(self, stone: Stone) -> Bool { @chains.has(stone) }

pub fn Engine.count(self, species: Species) -> Int {
  @parts.count(part => part.species() == species)
}

// Whether the waves reach this stone by way of this part.
pub fn Engine.is_driven_through(self, stone: Stone, part: Part) -> Bool {
  chain = @chains.get(stone) else return false
  chain.any(link => link.needs(part))
}

pub fn Engine.fit(edit self, part: Part) fails Misfit {
  // A part is refused only if no engine at all could have it along with these.
  claim succeeds == rulebook.can_work(old @parts + [part])
  claim if fails { identical(self, old self) } else { @parts == old @parts + [part] }

  // Whatever was running goes on running, for the same reason.
  claim every stone, chain in old @chains { @chains.get(stone) == chain }

  if not part.is_within_reach() { fail Misfit.out_of_reach }
  if @parts.has(part) { fail Misfit.taken }

  parts = @parts + [part]
  links = possible_links.filter(link => link.is_made_by(parts))
  var chains = @chains
  while links.first_where(link => is_frontier(link, chains)) is some(link) {
    invariant chains.get(:bow) == some([]) and chains.get(:stern) == some([])
    invariant every one, chain in chains { one.is_rocker() or is_fed(one, chain, parts, chains) }

    from = if chains.has(link.pair.west) { link.pair.west } else { link.pair.east }
    chains[link.across_from(from)] = chains[from] + [link]
  }

  // Any engine with these parts has these chains.
  prove every other: Engine, stone: Stone {
    if other.parts == parts and chains.has(stone) { other.chains.get(stone) == chains.get(stone) }
  } by {
    chain_is_forced(stone, chains, other)
  }

  // Its links run freely, so if one of these jams, there is no such engine.
  prove every link in links { not is_frontier(link, chains) }
  prove every other: Engine {
    if other.parts == parts {
      every link in links { runs_freely(link, other.chains) }
    }
  }

  prove every other: Engine {
    if other.parts == parts {
      every link in links { runs_freely(link, chains) }
    }
  }

  if not links.all(link => runs_freely(link, chains)) { fail Misfit.jams }
  self = Engine { parts, chains }
}

// An engine's parts give the waves only one way to reach a stone.
proof fn chain_is_forced(stone: Stone, chains: Chains, engine: Engine) {
  require chains.get(:bow) == some([]) and chains.get(:stern) == some([])
  require every one, chain in chains { one.is_rocker() or is_fed(one, chain, engine.parts, chains) }
  require chains.has(stone)
  decreases chains[stone].size

  claim engine.chains.get(stone) == chains.get(stone)

  if chains[stone].last() is some(link) {
    prove is_fed(stone, chains[stone], engine.parts, chains)
    chain_is_forced(link.across_from(stone), chains, engine)

    // So the engine drives the neighbor in the same way, and the link can only run onward.
    prove runs_freely(link, engine.chains)
  }
}

fn is_frontier(link: Link, chains: Chains) -> Bool {
  chains.has(link.pair.west) != chains.has(link.pair.east)
}

// The engine as it would be with one more part, or none if that wouldn't fit.
pub fn Engine.plus(self, part: Part) -> Engine? {
  var trial = self
  trial.fit(part) catch _ { return none }
  trial
}

// Removing a part stops exactly what it drove, and leaves the rest running as it was.
pub fn Engine.pull(edit self, part: Part) {
  claim every other: Part {
    @parts.has(other) == (other != part and (old @parts).has(other))
  }

  claim every stone: Stone {
    if (old self).is_driven_through(stone, part) {
      not @moves(stone)
    } else {
      @chains.get(stone) == (old @chains).get(stone)
    }
  }

  if @parts.find(part) is some(at) { _ = @parts.remove(at) }
  @chains.retain((_, chain) => not chain.any(link => link.needs(part)))
}

pub fn Engine.minus(self, part: Part) -> Engine {
  var trial = self
  trial.pull(part)
  trial
}

// The rocker at the far end of a stone's chain.
pub fn rocker_of(stone: Stone, chain: [Link]) -> Stone {
  var upstream = stone
  for link in reverse chain { upstream = link.across_from(upstream) }
  upstream
}
