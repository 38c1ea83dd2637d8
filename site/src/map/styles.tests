// What the map's style sheets mustn't do.

const channel_styles: [u8] = embed "streams.css"
const key_styles: [u8] = embed "map.css"

fn selectors_that_set(property: Str, sheet: [u8]) -> List<Text> {
  text = sheet.utf8_lossy()
  var selectors = List<Text>()
  for rule in text.split('}') {
    if rule.contains(property) { selectors.push(rule.cut('{').0.trim()) }
  }

  selectors
}

// The page tests measure a stroke by its attribute, and wouldn't see a style that took its place.
test "no style overrides the width of a channel, a dye or the key" {
  expect selectors_that_set("stroke-width", channel_styles) == [".ripple"]
  expect selectors_that_set("stroke-width", key_styles) == [".key text"]
}
