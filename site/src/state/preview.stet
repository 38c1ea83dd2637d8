// A channel that's being tried at another width. The budget's text stays as it is until it's kept.
import widgets/toasts

import ../layout/chart { Chart }
import ../rules/delta { Delta }
import ../rules/dial { Dial }
import ../rules/line { Flow, Words }
import ../rules/money { Cents }
import ../rules/parts { Site }
import ../rules/raises
import ../rules/resizing
import ../rules/rewriting
import ./document
import ./frame

// `flow` is as it was typed in `text`.
pub data Preview { flow: Flow, cents: Cents, dial: Dial, text: Text }

var latest: Preview? = none

// A preview is over as soon as the text changes, since its line may then be another channel's.
pub live current: Preview? = if @latest?.text == document.text { @latest } else { none }

task forget_when_text_changes {
  restart on document.text

  @latest = none
}

pub live river = match @current {
  some(tried) => resizing.resize(document.river, tried.flow.line, tried.cents)
  none => document.river
}

// These are what the page shows, with or without a preview.
pub live shown_delta = Delta(@river)
pub live shown_chart = Chart(@shown_delta, document.plan, frame_shape: frame.shape)

pub live chosen_line = @current?.flow.line
pub live has_changes = @current is some(tried) and tried.cents != tried.flow.cents
pub live needed_raises = raises.between(document.typed_delta, @shown_delta)

// Once the tried line had lost its words, these lines would come in and change the figures.
pub live rivals: List<Size> = if @current is some(tried) {
  document.reading.rivals_of(tried.flow)
} else {
  []
}

pub fn change_at(site: Site) -> Int {
  @shown_delta.volume(site) - document.typed_delta.volume(site)
}

pub fn words_on(line: Size) -> Words? { @river.flows.first_where(flow => flow.line == line)?.words }

pub fn choose(line: Size) {
  if @chosen_line == line { return }
  index = document.river.flows.find_where(it => it.line == line) else return
  (flow, delta) = (document.river.flows[index], document.typed_delta)
  dial = Dial(flow, delta.volume(delta.channels[index].from))
  @latest = Preview { flow, cents: flow.cents, dial, text: document.text }
}

pub fn set_cents(cents: Cents) {
  if edit @latest is some(tried) { tried.cents = cents }
}

pub fn nudge(line: Size, is_wider: Bool) {
  choose(line)
  tried = @current else return
  set_cents(if is_wider { tried.dial.above(tried.cents) } else { tried.dial.below(tried.cents) })
}

pub fn discard() { @latest = none }

pub fn keep() {
  if not @has_changes { return }
  changed = rewriting.changed_sums(document.river.flows, @river.flows)
  count = changed.size + @rivals.size
  document.replace_text(rewriting.rewrite(document.text, changed, set_aside: @rivals))
  toasts.show("Rewrote {count.with_noun("line", "lines")} of the budget.", kind: :success)
}
