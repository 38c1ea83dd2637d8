.steady { display: grid; align-items: center; }
.steady > div { grid-area: 1 / 1; min-width: 0; }
.unseen { visibility: hidden; }
