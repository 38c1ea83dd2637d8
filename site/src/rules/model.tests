// A preview as README.md words it, with no rounding and no limit. It's slow, and shares no code
// with the real one.
import ./helpers { river_skipping_mistakes, worded_lines }
import ./line { Flow }
import ./resizing

// `flows` are as typed, but the tried line has lost its words.
data Model { flows: List<Flow>, line: Size, cents: F64 }

fn Model.leaving(self, place: Str) -> List<Flow> { @flows.filter(it => it.from == place) }
fn Model.entering(self, place: Str) -> List<Flow> { @flows.filter(it => it.to == place) }

fn Model.is_fixed(self, flow: Flow) -> Bool {
  is_beside_need = @entering(flow.to).any(it => it.words == :as_needed and it != flow)
  flow.is_fixed or (is_beside_need and not @leaving(flow.to).is_empty())
}

fn Model.committed_as_typed(self, flow: Flow) -> F64 {
  if @is_fixed(flow) or flow.cents == 0 { return F64(flow.cents) }
  bills = @leaving(flow.to).map(it => @committed_as_typed(it)).sum()
  fixed = @entering(flow.to).filter(it => @is_fixed(it)).sum(it => it.cents)
  others = @entering(flow.to).sum(it => it.cents) - fixed
  F64(flow.cents) * ((bills - F64(fixed)) / F64(others)).clamp(0.0, 1.0)
}

fn Model.other_lines_in(self, flow: Flow) -> F64 {
  @entering(flow.to).filter(it => it != flow).map(it => @followed(it)).sum()
}

fn Model.committed(self, flow: Flow) -> F64 {
  if flow.line == @line { return @cents }
  if flow.words != :as_needed { return @committed_as_typed(flow) }
  max(@leaving(flow.to).map(it => @committed(it)).sum() - @other_lines_in(flow), 0.0)
}

// Before anything has given way.
fn Model.followed(self, flow: Flow) -> F64 {
  if flow.line == @line { return @cents }
  if flow.words != :as_needed { return F64(flow.cents) }
  max(@leaving(flow.to).map(it => @followed(it)).sum() - @other_lines_in(flow), 0.0)
}

fn Model.amount(self, flow: Flow) -> F64 {
  (branches, feeders) = (@leaving(flow.from), @entering(flow.from))
  was_short = F64(max(branches.sum(it => it.cents) - feeders.sum(it => it.cents), 0))
  gap = branches.map(it => @followed(it)).sum() - feeders.map(it => @amount(it)).sum()
  if gap < 0.0 and flow.words == :the_rest { return F64(flow.cents) - gap }

  var missing = max(gap - was_short, 0.0)
  rest = branches.filter(it => it.words == :the_rest)
  first = min(missing, rest.map(it => @followed(it) - @committed(it)).sum())
  missing -= first
  room = branches.filter(it => not rest.has(it)).map(it => @followed(it) - @committed(it)).sum()
  second = min(missing, room)
  if flow.words == :the_rest {
    return max(F64(flow.cents) - first - (missing - second), 0.0)
  }

  if room == 0.0 { return @followed(flow) }
  @followed(flow) - second * (@followed(flow) - @committed(flow)) / room
}

// Each line is rounded by under a cent, and that can add up from fork to fork.
test "a preview with lines in words is that of a plain model" (seed: u32) {
  river = river_skipping_mistakes(worded_lines(seed, 100_001))
  for tried in river.flows {
    flows = river.flows.map(it => if it == tried { Flow { ..it, words: none } } else { it })
    for cents in [tried.cents / 3, tried.cents + 150_000, 2_000_000] {
      model = Model { flows, line: tried.line, cents: F64(cents) }
      for i, flow in resizing.resize(river, tried.line, cents).flows {
        expect (F64(flow.cents) - model.amount(flows[i])).abs() < F64(flows.size)
      }
    }
  }
}
