// A budget as a delta. Each flow is a channel, and each fork gets two more: one to its lagoon, for
// money that no line explains, and one from its shortfall, for spending that nothing pays for.
import ./parts { Channel, Kind, Site, feeds, fork, income, lagoon, shortfall, spending }
import ./line { Flow }
import ./network { Network, runs_downhill }
import ./sums { channels_in, channels_out, flows_in, flows_out, inflow, outflow, volume }

pub type Delta { pub readonly channels: List<Channel>, pub readonly forks: List<Text> }
  // At every fork, the channels that arrive carry just what those that leave do.
  claim every name in @forks {
    channels_in(@channels, fork(name)) == channels_out(@channels, fork(name))
  }
  claim is_upstream_first(@forks, @channels)
  claim every channel in @channels { has_sound_ends(channel, @forks) }

pub fn Delta.new(network: Network) -> Delta {
  spec flows = network.flows
  claim every i in 0..flows.size { carries(result.channels[i], flows[i]) }
  claim has_every_fork(result.forks, flows) and has_only_forks(result.forks, flows)
  claim every i in 0..flows.size { has_ends_of_right_kind(result.channels[i], result.forks) }
  claim every name in result.forks { has_right_pools(result.channels, flows, name) }

  // The only other channels are those of each fork's own lagoon and shortfall.
  claim result.channels.size == flows.size + 2 * result.forks.size
  claim every i in flows.size..result.channels.size { joins_fork_and_pool(result.channels[i]) }

  forks = find_forks(network.flows)
  var channels = channels_for(network.flows, forks)
  for at, name in forks {
    invariant channels.size >= flows.size
    invariant every i in 0..flows.size { carries(channels[i], flows[i]) }
    invariant every i in 0..flows.size { has_ends_of_right_kind(channels[i], forks) }
    invariant every i in flows.size..channels.size { joins_fork_and_pool(channels[i]) }
    invariant every channel in channels { has_sound_ends(channel, forks) }
    invariant every i in 0..at { has_right_pools(channels, flows, forks[i]) }
    invariant every i in at..forks.size { carries_only_flows(channels, flows, forks[i]) }

    gap = inflow(channels, fork(name)) - outflow(channels, fork(name))
    channels.push(Channel { from: fork(name), to: lagoon(name), cents: max(gap, 0) })
    channels.push(Channel { from: shortfall(name), to: fork(name), cents: max(-gap, 0) })
  }

  Delta { channels, forks }
}

// The places that money both enters and leaves, in the order that it first leaves them.
fn find_forks(flows: [Flow]) -> List<Text> {
  proved require runs_downhill(flows)
  claim has_every_fork(result, flows) and has_only_forks(result, flows)
  claim are_distinct(result) and none_runs_back(result, flows)

  var forks = List<Text>()
  for at, flow in flows {
    invariant every i in at..flows.size { not forks.has(flows[i].to) }
    invariant every i in 0..at {
      if flows.any(other => other.to == flows[i].from) { forks.has(flows[i].from) }
    }

    is_fed = flows.any(other => other.to == flow.from)
    if is_fed and not forks.has(flow.from) { forks.push(flow.from) }
  }

  forks
}

fn channels_for(flows: [Flow], forks: [Text]) -> List<Channel> {
  claim result.size == flows.size and every i in 0..flows.size { carries(result[i], flows[i]) }
  claim every channel in result { has_ends_of_right_kind(channel, forks) }
  claim every name in forks { carries_only_flows(result, flows, name) }

  var channels = List<Channel>()
  for at, flow in flows {
    invariant every name in forks { carries_only_flows(channels, flows[..at], name) }

    from = if forks.has(flow.from) { fork(flow.from) } else { income(flow.from) }
    to = if forks.has(flow.to) { fork(flow.to) } else { spending(flow.to) }
    channels.push(Channel { from, to, cents: flow.cents, line: flow.line })
  }

  channels
}

pub fn Delta.volume(self, site: Site) -> Int { volume(@channels, site) }

pub fn Delta.sites(self, kind: Kind) -> List<Site> {
  claim every site in result { site.kind == kind and touches(@channels, site) }
  claim every channel in @channels {
    (if channel.from.kind == kind { result.has(channel.from) })
      and (if channel.to.kind == kind { result.has(channel.to) })
  }

  claim are_distinct(result)

  var sites = List<Site>()
  for channel in @channels {
    for site in [channel.from, channel.to] {
      if site.kind == kind and not sites.has(site) { sites.push(site) }
    }
  }

  sites
}

pub fn Delta.total(self, kind: Kind) -> Int { @sites(kind).sum(site => @volume(site)) }

pub data Balance { name: Text, money_in: Int, money_out: Int, surplus: Int, shortfall: Int }

pub fn Delta.balance(self, name: Str) -> Balance {
  claim result.surplus == channels_in(@channels, lagoon(name))
  claim result.shortfall == channels_out(@channels, shortfall(name))
  claim result.money_in == channels_in(@channels, fork(name)) - result.shortfall
  claim if @forks.has(name) {
    result.money_in == result.money_out + result.surplus - result.shortfall
  }

  surplus = inflow(@channels, lagoon(name))
  missing = outflow(@channels, shortfall(name))
  Balance {
    name,
    money_in: inflow(@channels, fork(name)) - missing,
    money_out: outflow(@channels, fork(name)) - surplus,
    surplus,
    shortfall: missing,
  }
}

// What the claims above say.

pub spec fn is_upstream_first(forks: [Text], channels: [Channel]) -> Bool {
  are_distinct(forks) and every later in 0..forks.size {
    every earlier in 0..=later {
      not feeds(channels, fork(forks[later]), fork(forks[earlier]))
    }
  }
}

spec fn none_runs_back(forks: [Text], flows: [Flow]) -> Bool {
  every later in 0..forks.size {
    every earlier in 0..=later {
      every i in 0..flows.size {
        flows[i].from != forks[later] or flows[i].to != forks[earlier]
      }
    }
  }
}

pub spec fn are_distinct<T: Equal>(items: [T]) -> Bool {
  every later in 0..items.size {
    every earlier in 0..later { items[earlier] != items[later] }
  }
}

pub spec fn touches(channels: [Channel], site: Site) -> Bool {
  any channel in channels { channel.from == site or channel.to == site }
}

// Water only starts at an income or a shortfall, and only ends in spending or a lagoon.
spec fn has_sound_ends(channel: Channel, forks: [Text]) -> Bool {
  (from, to) = (channel.from, channel.to)
  (if from.kind == :fork { forks.has(from.name) } else { from.kind is :income | :shortfall })
    and (if to.kind == :fork { forks.has(to.name) } else { to.kind is :spending | :lagoon })
}

// A place that isn't a fork is an income where a line starts, and spending where one ends.
spec fn has_ends_of_right_kind(channel: Channel, forks: [Text]) -> Bool {
  channel.from.kind == (if forks.has(channel.from.name) { Kind.fork } else { Kind.income })
    and channel.to.kind == (if forks.has(channel.to.name) { Kind.fork } else { Kind.spending })
}

spec fn joins_fork_and_pool(channel: Channel) -> Bool {
  channel.line is none
    and channel.from.name == channel.to.name
    and (channel.from.kind, channel.to.kind) is (:fork, :lagoon) | (:shortfall, :fork)
}

spec fn carries(channel: Channel, flow: Flow) -> Bool {
  channel.from.name == flow.from
    and channel.to.name == flow.to
    and channel.cents == flow.cents
    and channel.line == flow.line
}

spec fn has_every_fork(forks: [Text], flows: [Flow]) -> Bool {
  every flow in flows {
    if flows.any(other => other.to == flow.from) { forks.has(flow.from) }
  }
}

spec fn has_only_forks(forks: [Text], flows: [Flow]) -> Bool {
  every name in forks {
    flows.any(flow => flow.to == name) and flows.any(flow => flow.from == name)
  }
}

// A fork's lagoon holds what its lines leave over, and its shortfall is what they overspend.
spec fn has_right_pools(channels: [Channel], flows: [Flow], name: Str) -> Bool {
  (money_in, money_out) = (flows_in(flows, name), flows_out(flows, name))
  channels_in(channels, lagoon(name)) == max(money_in - money_out, 0)
    and channels_out(channels, shortfall(name)) == max(money_out - money_in, 0)
    and channels_in(channels, fork(name)) == max(money_in, money_out)
    and channels_out(channels, fork(name)) == max(money_in, money_out)
}

spec fn carries_only_flows(channels: [Channel], flows: [Flow], name: Str) -> Bool {
  channels_in(channels, lagoon(name)) == 0
    and channels_out(channels, shortfall(name)) == 0
    and channels_in(channels, fork(name)) == flows_in(flows, name)
    and channels_out(channels, fork(name)) == flows_out(flows, name)
}
