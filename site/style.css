@import "stet/look";

@palette { color: #a34d16; gray: warm }

:root {
  --board-size: clamp(26rem, 100dvh - 6.25rem, 62rem);
  --aside-width: 23rem;
  --radius: 10px;
  --font-heading: "Iowan Old Style", "Palatino Linotype", Palatino, Georgia, serif;
  --aim: #6b3fa8;
  --paper: #fffaf1;
  --frame: rgb(255 255 255 / 0.45);
  --veil: rgb(255 250 241 / 0.7);
  --tile: white;
  --complaint: #a82c22;
  --hoof: #3d200d;

  /* A giraffe's colors are the same at any hour. */
  --coat: #f6c866;
  --patch: #b5621f;
  --outline: #5a3114;
}

/* Each level has the light of its own hour. */
.hour-dawn {
  --sky: linear-gradient(#efd3dc, #fde3cd 55%, #fbcb92);
  --horizon: #c98f6b;
  --sand: #f8e7c4;
  --meadow: #b9c479;
  --grass: #8f9a45;
  --mud: #d8b684;
  --water: #56aebd;
  --shallows: #7ec5cb;
  --peg: #80603a;
}

.hour-noon {
  --sky: linear-gradient(#a5d8ee, #dcf0ee 60%, #f8eec0);
  --horizon: #a3a656;
  --sand: #f9ecbd;
  --meadow: #9cc35c;
  --grass: #7d9c35;
  --mud: #d9b872;
  --water: #35a3d1;
  --shallows: #6cc5e0;
  --peg: #7a6230;
}

.hour-dusk {
  --sky: linear-gradient(#c79bc4, #f2a08c 50%, #f9b257);
  --horizon: #6e3345;
  --sand: #f6d3ac;
  --meadow: #b9a561;
  --grass: #94803a;
  --mud: #cf9c73;
  --water: #6683bd;
  --shallows: #91a2cf;
  --peg: #7b4a33;
}

.hour-night {
  --sky: linear-gradient(#0d1430, #1d2a55 65%, #3a3f72);
  --horizon: #080c1e;
  --paper: #252d52;
  --frame: rgb(150 165 230 / 0.3);
  --veil: #252d52;
  --tile: #313a63;
  --complaint: #ffb3a8;
  --sand: #333a5c;
  --meadow: #3c6a66;
  --grass: #6d9a8c;
  --mud: #262b49;
  --water: #17507f;
  --shallows: #246b9b;
  --peg: #b4bbdb;
  --aim: #8fe3ff;
  --hoof: #f3dfb2;
  --lead-lightness: 82%;
  --ground-tint: rgb(255 214 130 / 0.2);
  --ground-edge: #d9ae5e;
}

.savanna {
  position: relative;
  isolation: isolate;
  display: grid;
  grid-template-columns: minmax(0, calc(var(--board-size) + var(--aside-width) + 24px));
  justify-content: center;
  align-content: start;
  min-height: 100dvh;
  padding: 0 20px 20px;
  background: var(--sky);
  color: var(--foreground);
}

.savanna::before {
  content: "";
  position: absolute;
  inset: 0;
  z-index: -1;
  background: var(--horizon);
  mask: url(/horizon.svg) right bottom / max(100%, 900px) no-repeat;
}

.masthead { display: flex; flex-wrap: wrap; align-items: center; gap: 8px; min-height: 4.75rem }
.masthead h1 { margin: 0 auto 0 0; font-size: 1.9rem }
.masthead :is(.segmented, nav > button, .own, .help) { background: var(--veil) }
.masthead .own[aria-pressed=true] { background: var(--aim); color: var(--background) }
.masthead i { font-weight: 400 }

.savanna dialog { background: var(--paper) }

main {
  display: grid;
  grid-template-columns: minmax(0, 1fr) var(--aside-width);
  gap: 24px;
  align-items: start;
}

aside { display: flex; flex-direction: column; gap: 10px; max-height: var(--board-size); outline: none }

.status-card, .notebook {
  padding: 14px 16px;
  border-radius: 16px;
  background: var(--paper);
  box-shadow: 0 8px 24px -14px rgb(70 30 10 / 0.5);
}

/* Its height is set, so that the tools below don't jump as the words change. */
.status-card { flex: none; min-height: 7rem; outline: none }
.status-card header { display: flex; align-items: center; justify-content: space-between; gap: 8px; min-height: 2rem }
.status-card h2 { margin: 0; font-size: 1.3rem; white-space: nowrap }
.status-card p { margin: 6px 0 0 }
.complaint { color: var(--complaint); font-weight: 600 }

.tools { display: grid; grid-template-columns: repeat(7, 1fr); gap: 6px }

.tools button {
  flex-direction: column;
  gap: 2px;
  min-width: 0;
  height: auto;
  padding: 8px 0 6px;
  border: 0;
  border-radius: 12px;
  background: var(--paper);
  font-size: 0.8rem;
}

.tools button:hover:enabled { box-shadow: inset 0 0 0 2px var(--aim) }
.tools button[aria-pressed=true] { background: var(--aim); color: var(--background) }

.notebook { display: grid; gap: 14px; min-height: 0; overflow-y: auto; font-size: 0.92rem }

/* Where the masthead is narrow, these two take two lines each, so that it needs no more rows. */
@media (max-width: 1120px), (max-height: 49rem) {
  .masthead h1 { flex: 1 0 0; font-size: 1.6rem; line-height: 1.05 }
  .masthead .own { width: 3.75rem; padding: 0 4px; font-size: 0.72rem; line-height: 1.1; white-space: normal }
}

@media (max-width: 820px), (max-height: 32.25rem) {
  .savanna { grid-template-columns: minmax(0, 36rem); padding: 0 10px 120px }
  .masthead { padding-block: 10px 14px }
  .masthead h1 { font-size: clamp(1rem, 4.4vmin, 1.4rem) }
  .masthead nav { order: 1; width: 100% }
  main { display: flex; flex-direction: column; align-items: stretch; gap: 14px }
  aside { max-height: none }
}

/* As such a page scrolls, the bank and the status stay in view, unless there's no room at all. */
@media (max-width: 820px) and (min-height: 28rem), (max-height: 32.25rem) and (min-width: 34rem) {
  :root {
    --board-size: min(100vw - 20px, 36rem, 100svh - 12rem);

    /* Where room is short, the status's heading slides under the bank. */
    --status-top: min(var(--board-size), 100svh - 15rem);
  }

  /* A draft's heading is its verdict, so there the bank gives way instead. */
  :root:has(.setting) { --board-size: min(100vw - 20px, 36rem, 100svh - 15rem) }

  /* A control that takes the focus is scrolled clear of them. A peg is in view already. */
  :root:not(:has(.board :focus-visible)) { scroll-padding-block: calc(var(--status-top) + 8.5rem) 1.5rem }

  .savanna { padding-bottom: clamp(10px, 100svh - var(--board-size) - 19rem, 120px) }
  main > .board { position: sticky; top: 0; z-index: 2; max-width: var(--board-size); margin-inline: auto }
  aside > .status-card { position: sticky; top: var(--status-top); z-index: 1; border-bottom: 1px solid var(--border) }
}

/* A phone on its side gives the bank its whole height, and has all the rest beside it. */
@media (max-height: 32.25rem) and (min-width: 34rem) and (min-aspect-ratio: 3 / 2) {
  :root, :root:has(.setting) { --board-size: min(100svh - 20px, 100vw - 21rem); --status-top: 0px }

  .savanna {
    grid-template: auto 1fr / var(--board-size) minmax(0, 28rem);
    column-gap: 16px;
    padding-bottom: 10px;
  }

  main { display: contents }
  main > .board { grid-area: 1 / 1 / 3; align-self: start; top: 10px; margin-top: 10px }
}
