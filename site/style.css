@import "stet/look";

@palette { color: #a34d16; gray: warm }

:root {
  --radius: 12px;
  --font-heading: "Iowan Old Style", "Palatino Linotype", Palatino, Georgia, serif;

  /* A giraffe's colors are the same at any hour. */
  --coat: #f6c866;
  --patch: #b5621f;
  --outline: #5a3114;
}

.dawn {
  --sky: linear-gradient(#f6d9d8, #fde6cf 55%, #fbd09c);
  --sand: #f6e2bb;
  --meadow: #b9c479;
  --grass: #8f9a45;
  --mud: #d8b684;
  --water: #56aebd;
  --shallows: #7ec5cb;
  --peg: #86643c;
  --aim: #6b3fa8;
}

.savanna {
  min-height: 100dvh;
  padding: 0 20px;
  background: var(--sky);
  color: var(--foreground);
}

main {
  display: grid;
  grid-template-columns: minmax(0, 85dvh) 22rem;
  gap: 28px;
  justify-content: center;
}
