@import "stet/look";

@palette { color: #1d6a80; gray: warm }

/* The map is a survey chart by day, and the same chart by moonlight in dark mode. */
:root {
  --font-heading: "Iowan Old Style", "Palatino Linotype", Palatino, Georgia, "Liberation Serif", serif;

  --ink: light-dark(#1f3640, #e6eef0);
  --land: light-dark(#f1ecd7, #1c231f);
  --sand: light-dark(#f7e7bd, #2e2f24);
  --hill: light-dark(#bfa968, #5b6444);
  --timber: light-dark(#6b5337, #b9a583);
  --reeds: light-dark(#bcc495, #36463a);
  --bank: light-dark(#d7e0b4, #24352a);
  --water: light-dark(#9ed0de, #27596c);
  --water-edge: light-dark(#5398ae, #5a9bb0);
  --open-sea: light-dark(#e2f3f4, #0d2330);
  --lagoon: light-dark(#a5e3cd, #1c5c4f);
  --lagoon-edge: light-dark(#19705a, #6fd3b6);
  --dry-bed: light-dark(#f8d9c2, #492820);
  --drought: light-dark(#a63514, #ffa383);
}

/* Each dye has a color for the water, and one that can be read as text. */
.dye-0 { --dye: #d94f86; --dye-text: light-dark(#a81456, #ff9cc5); }
.dye-1 { --dye: #f0b23e; --dye-text: light-dark(#7d5000, #ffd27d); }
.dye-2 { --dye: #7445d0; --dye-text: light-dark(#5a2cb5, #c8adff); }
.dye-3 { --dye: #58a52c; --dye-text: light-dark(#2d6310, #aae487); }
.dye-4 { --dye: #2a53c9; --dye-text: light-dark(#1c40ab, #a5bcff); }
.dye-5 { --dye: #96522d; --dye-text: light-dark(#7a3d1c, #e8b294); }

h2 { font-family: var(--font-heading); }

/* A tip mustn't keep the pointer from the channel under it. */
.tip { pointer-events: none; }
