.toolbar { display: flex; flex-wrap: wrap; align-items: center; margin-inline-start: auto; }
