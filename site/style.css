@import "stet/look";

@palette { color: #14604a; gray: warm }

:root {
  --radius: 0.6rem;
  --font-size: 1rem;
  --font-heading: "Iowan Old Style", Charter, Georgia, "Liberation Serif", serif;
  --paper: light-dark(#f4f1e8, #101513);
  --panel: light-dark(#fffefb, #1a211e);
  --night: #0d2f27;
  --night-muted: #b0cabf;
  --ball: #dff24b;
}

html, body { background: var(--paper); }
h1, h2, h3, p { margin-block: 0; }
main { max-width: 70rem; margin-inline: auto; padding-inline: clamp(0.6rem, 2.5vw, 1.5rem); }

/* A quick second tap is another press, and not a request to zoom. */
button { touch-action: manipulation; }

/* Each side has a color for lines and text, and a deeper one to go behind white text. */
.side-player { --side: light-dark(#1b5fc9, #82b8ff); --side-fill: #1f63cf; }
.side-opponent { --side: light-dark(#b5441a, #ffa172); --side-fill: #c2481b; }

.panel {
  display: flex;
  flex-direction: column;
  gap: 0.9rem;
  min-width: 0;
  padding: clamp(0.9rem, 2.5vw, 1.5rem);
  border: 1px solid var(--border);
  border-radius: 1.1rem;
  background: var(--panel);
}

.panel h2 { font: 600 1.45rem / 1.2 var(--font-heading); }
.panel table { font-size: 0.92rem; }
.panel tr { --row-background: var(--panel); }
.panel th { background: var(--panel); }
.night { color-scheme: dark; border-radius: 1.1rem; background: var(--night); color: white; }
.one-line { min-width: 0; overflow: hidden; text-overflow: ellipsis; white-space: nowrap; }
.buttons { display: flex; flex-wrap: wrap; justify-content: end; gap: 0.5rem; }
.buttons > button { min-height: 2.6rem; }
.names { display: grid; grid-template-columns: repeat(2, minmax(0, 1fr)); gap: 0.6rem; width: 100%; }
.hint { color: var(--muted-foreground); font-size: 0.875rem; }

.column, .two-columns { display: grid; grid-template-columns: minmax(0, 1fr); align-items: start; gap: 1rem; }

@media (min-width: 56rem) {
  .two-columns { grid-template-columns: repeat(2, minmax(0, 1fr)); }
}

/* This is the room that steady.stet adds where the page can't scroll far enough. */
.steady { position: relative; margin-top: var(--room-above, 0); }
.steady::after { content: ""; position: absolute; top: 0; width: 1px; height: var(--room-below, 0); }

/* A turning point has the same numbered marker on the chart and in the list below it. */
.marker {
  display: grid;
  place-items: center;
  width: 1.3rem;
  height: 1.3rem;
  border-radius: 50%;
  background: var(--side-fill);
  color: white;
  font-size: 0.75rem;
  font-weight: 700;
  line-height: 1;
}
