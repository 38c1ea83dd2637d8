// What enters and leaves a place. A claim uses the pair that's named for what it has in hand:
//
// - `flows_in` and `flows_out` add up a budget's flows, whether they were typed or are a preview's.
// - `amounts_in` and `amounts_out` are for amounts that are still being worked out, and so are in a
//   list beside the flows. The flows give only the ends.
// - `channels_in` and `channels_out` add up a delta's channels, which include those to its lagoons
//   and from its shortfalls, or one dye's part of them.
import ./line { Flow }
import ./money { Cents }
import ./parts { Channel, Site }

pub spec fn flows_in(flows: [Flow], place: Str) -> Int {
  flows.sum(flow => if flow.to == place { flow.cents } else { 0 })
}

pub spec fn flows_out(flows: [Flow], place: Str) -> Int {
  flows.sum(flow => if flow.from == place { flow.cents } else { 0 })
}

pub spec fn amounts_in(flows: [Flow], amounts: [Cents], place: Str) -> Int {
  require amounts.size == flows.size

  range_list(0, flows.size).sum(i => if flows[i].to == place { amounts[i] } else { 0 })
}

pub spec fn amounts_out(flows: [Flow], amounts: [Cents], place: Str) -> Int {
  require amounts.size == flows.size

  range_list(0, flows.size).sum(i => if flows[i].from == place { amounts[i] } else { 0 })
}

pub spec fn channels_in(channels: [Channel], site: Site) -> Int {
  channels.sum(channel => if channel.to == site { channel.cents } else { 0 })
}

pub spec fn channels_out(channels: [Channel], site: Site) -> Int {
  channels.sum(channel => if channel.from == site { channel.cents } else { 0 })
}

pub spec fn passing(channels: [Channel], site: Site) -> Int {
  max(channels_in(channels, site), channels_out(channels, site))
}

// Code uses the three below. Claims don't, since these could overflow.
pub fn inflow(channels: [Channel], site: Site) -> Int {
  claim result == channels_in(channels, site)

  channels.sum(channel => if channel.to == site { channel.cents } else { 0 })
}

pub fn outflow(channels: [Channel], site: Site) -> Int {
  claim result == channels_out(channels, site)

  channels.sum(channel => if channel.from == site { channel.cents } else { 0 })
}

// All that starts at a site, passes it or ends there.
pub fn volume(channels: [Channel], site: Site) -> Int {
  claim result == passing(channels, site)

  max(inflow(channels, site), outflow(channels, site))
}
