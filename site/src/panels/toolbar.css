.toolbar { display: flex; flex-wrap: wrap; align-items: center; margin-inline-start: auto; }

label { position: relative; }
label:has(:focus-visible) { outline: 2px solid var(--ring); }
