@import "stet/look";

@palette { color: #1d6a80; gray: warm }

/* The map is a survey chart by day, and the same chart by moonlight in dark mode. */
:root {
  --font-heading: "Iowan Old Style", "Palatino Linotype", Palatino, Georgia, "Liberation Serif", serif;

  --ink: light-dark(#1f3640, #e6eef0);
  --land: light-dark(#f1ecd7, #1c231f);
  --sand: light-dark(#f7e7bd, #2e2f24);
  --hill: light-dark(#bfa968, #5b6444);
  --reeds: light-dark(#bcc495, #36463a);
  --bank: light-dark(#d7e0b4, #24352a);
  --water: light-dark(#9ed0de, #27596c);
  --water-edge: light-dark(#5398ae, #5a9bb0);
  --open-sea: light-dark(#e2f3f4, #0d2330);
  --lagoon: light-dark(#a5e3cd, #1c5c4f);
  --lagoon-edge: light-dark(#19705a, #6fd3b6);
  --dry-bed: light-dark(#f8d9c2, #492820);
  --drought: light-dark(#a63514, #ffa383);
}
