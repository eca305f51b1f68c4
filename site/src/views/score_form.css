/* It hangs from the top, so that a set which appears moves nothing above it. */
.score-form { width: 30rem; max-width: calc(100vw - 0.75rem); max-height: calc(100dvh - 1.5rem); margin-top: 0.75rem; padding: clamp(0.7rem, 3vw, 1.5rem); padding-bottom: 0; scroll-padding-bottom: 10rem; }
form { gap: 0.6rem; }

.counts { display: grid; grid-template-columns: minmax(0, 1fr); gap: 0.2rem; }
legend { margin-bottom: 0.2rem; padding: 0; }
.line { display: grid; grid-template-columns: 15% minmax(0, 1fr); align-items: center; gap: 0.25rem; }
.line > span { color: var(--side); font-size: 0.85rem; font-weight: 600; }
.choices { display: grid; grid-template-columns: repeat(auto-fit, minmax(1.7rem, 1fr)); gap: 2px; }

.choice {
  position: relative;
  display: flex;
  align-items: center;
  justify-content: center;
  width: auto;
  min-height: 2.5rem;
  border: 1px solid var(--border);
  border-radius: 0.4rem;
  text-align: center;
  overflow-wrap: anywhere;
}

.choice input { position: absolute; inset: 0; width: 100%; height: 100%; margin: 0; border-radius: 0; opacity: 0; cursor: pointer; }
.choice:has(:focus-visible) { outline: 2px solid var(--ring); outline-offset: 1px; }
.chosen { border-color: transparent; background: var(--side-fill, #14604a); color: white; font-weight: 700; }

/* Save, and any reason why it's refused, stay in sight however many sets there are. */
.outcome { position: sticky; bottom: 0; display: grid; grid-template-columns: minmax(0, 1fr); gap: 0.6rem; padding-block: 0.6rem 0.8rem; border-top: 1px solid var(--border); background: var(--popover); }
.outcome > p { overflow-wrap: anywhere; }
