// A budget's figures by the month, rounded so that they add up just as the year's do.
import ./delta { Delta }
import ./dye { Dye }
import ./money { Cents, max_cents }
import ./network { Network }
import ./parts { Kind, Site, fork, income }
import ./sums { passing }
import ./twelfths { Leg, is_near_twelfth }

// A fork's lines arrive at its inlet and leave from its outlet, and its pools join in the middle.
type Junction = outside | total(Kind) | inlet(Site) | middle(Site) | outlet(Site)

// The same lines, each with a month's money. As in any delta, each fork balances to the cent.
pub fn delta_of(river: Network) -> Delta {
  claim every i, flow in river.flows {
    result.channels[i].line == flow.line
      and (result.channels[i].from.name, result.channels[i].to.name) == (flow.from, flow.to)
      and is_near_twelfth(result.channels[i].cents, flow.cents, 11)
  }

  // A line that was typed by the month shows just that sum.
  claim every i, flow in river.flows {
    if flow.cents % 12 == 0 { result.channels[i].cents * 12 == flow.cents }
  }

  // No fork is left out of the balancing.
  claim every flow in river.flows {
    if river.flows.any(other => other.to == flow.from) { result.forks.has(flow.from) }
  }

  cents = twelfths.balanced(legs_of(river), Map(), max_leeway: 11)
  Delta(river.with_amounts(List<Cents>.filled_by(river.flows.size, i => cents[i])))
}

// Every figure that the page shows is a leg, so that none strays a whole cent from its twelfth. The
// lines come first, in order.
fn legs_of(river: Network) -> List<Leg<Junction>> {
  claim result.size >= river.flows.size
  claim every i, flow in river.flows { result[i].yearly == flow.cents }

  year = Delta(river)
  var legs = year.channels.map(channel => match (channel.from.kind, channel.to.kind) {
    (_, :lagoon) => leg(:middle(channel.from), :total(:lagoon), channel.cents)
    (:shortfall, _) => leg(:total(:shortfall), :middle(channel.to), channel.cents)
    else => leg(:outlet(channel.from), :inlet(channel.to), channel.cents)
  })

  for name in year.forks {
    balance = year.balance(name)
    legs.push(leg(:inlet(fork(name)), :middle(fork(name)), balance.money_in))
    legs.push(leg(:middle(fork(name)), :outlet(fork(name)), balance.money_out))
  }

  for site in year.sites(:income) {
    legs.push(leg(:total(:income), :outlet(site), year.volume(site)))
  }

  for site in year.sites(:spending) {
    legs.push(leg(:inlet(site), :total(:spending), year.volume(site)))
  }

  for kind in [Kind.income, Kind.shortfall] {
    legs.push(leg(:outside, :total(kind), year.total(kind)))
  }

  for kind in [Kind.spending, Kind.lagoon] {
    legs.push(leg(:total(kind), :outside, year.total(kind)))
  }

  legs
}

fn leg(from: Junction, to: Junction, yearly: Int) -> Leg<Junction> { Leg { from, to, yearly } }

// For each place where money ends, a month's cents of each dye, in the order of `dyes`. They're
// rounded to fit the month's figures for that place and for the incomes.
pub fn dye_at_ends(dyes: [Dye], year: Delta, month: Delta) -> Map<Site, List<Int>> {
  // Together the dyes never hold more of a place than it has money.
  claim every end, parts in result { parts.sum() <= passing(month.channels, end) }

  ends = year.sites(:spending) + year.sites(:lagoon)
  var supplies = Map<Junction, Int>(), legs = List<Leg<Junction>>()
  var unspent = dyes.map(dye => month.volume(income(dye.income)))
  for k, dye in dyes { supplies[:outlet(income(dye.income))] = unspent[k] }
  supplies[:total(:shortfall)] = month.total(:shortfall)

  // Each end gets a leg from each dye in turn, and then one for the money that has no dye.
  legs_per_end = dyes.size + 1
  for end in ends {
    supplies[:inlet(end)] = -month.volume(end)
    shares = dyes.map(dye => dye.at(end))
    for k, dye in dyes {
      legs.push(leg(:outlet(income(dye.income)), :inlet(end), shares[k]))
    }

    legs.push(leg(:total(:shortfall), :inlet(end), year.volume(end) - shares.sum()))
  }

  // Dye never goes where it didn't by the year. So with lines of a few cents there may be no fit,
  // and then a cent is left clear sooner than credited twice.
  cents = twelfths.balanced(legs, supplies, max_leeway: max_cents)
  var found = Map<Site, List<Int>>()
  for i, end in ends {
    shares = cents[i * legs_per_end..][..dyes.size]
    found[end] = fitted(shares, month.volume(end), edit unspent)
  }

  found
}

// As much of each share as the place has room for, and its income has left.
fn fitted(shares: [Int], room: Int, edit unspent: [Int]) -> List<Int> {
  claim if room >= 0 { result.sum() <= room }

  var parts = List<Int>(), left = room
  for k in 0..unspent.size {
    invariant parts.sum() + left == room and (if room >= 0 { left >= 0 })

    cents = min(shares[k], min(left, unspent[k]))
    parts.push(cents)
    left -= cents
    unspent[k] -= cents
  }

  parts
}
