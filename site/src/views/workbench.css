.viewer { flex: 1; min-height: 14rem; }
.viewer .board { width: 100%; height: 100%; aspect-ratio: auto; }
.to-come { opacity: 0.14; }

.step-card { display: grid; align-content: center; min-height: 9rem; text-align: center; }
.step-card p { margin: 0; }
.count { display: flex; align-items: center; justify-content: center; gap: 0.5rem; }
.note { min-height: 1.5em; color: var(--primary-text); font-weight: 600; }
.count, .note, .knot, .to-cut li { overflow-wrap: anywhere; white-space: pre-wrap; }
.finished { font: 1.7rem var(--font-heading); }

.move {
  display: grid;
  grid-template-columns: 1fr 7.6rem 1fr;
  align-items: center;
  font-variant-numeric: tabular-nums;
  line-height: 1.15;
}

.from { color: var(--muted-foreground); font-size: 2.2rem; }
.to { font-size: 3.3rem; font-weight: 700; }

progress { width: 100%; }
.step-buttons { display: grid; grid-template-columns: 1fr 2fr; gap: 0.5rem; }
.step-buttons button { min-height: 2.9rem; }

/* The way back takes its room from the list, so that nothing else moves as it comes and goes. */
.step-list { display: flex; flex: 1 1 0; flex-direction: column; min-height: 9rem; }
.way-back { flex: none; margin: 0 1.25rem 0.6rem; }

.steps {
  flex: 1 1 0;
  min-height: 0;
  margin: 0;
  padding: 0 0.75rem;
  overflow-y: auto;
  border-top: 1px solid var(--border);
  list-style: none;
  outline: none;
}

.steps li { margin: 0; }

.steps button {
  display: grid;
  grid-template-columns: 3rem 1fr;
  align-items: center;
  justify-items: start;
  width: 100%;
  height: 30px;
  min-height: 0;
  padding-inline: 0.5rem;
  border-radius: var(--radius);
  font-variant-numeric: tabular-nums;
}

.steps button:hover, .steps button[aria-current] { background: var(--paper); }
.steps button[aria-current] { box-shadow: inset 0 0 0 1px var(--primary); font-weight: 700; }
.steps :global(.ordinal) { font-size: 0.8rem; }
.done :global(.sentence) { color: var(--muted-foreground); text-decoration: line-through; }

.knot {
  display: flex;
  align-items: center;
  gap: 0.5rem;
  min-height: 30px;
  margin: 0;
  padding-inline: 0.5rem;
  font-weight: 600;
}

.to-cut { display: flex; gap: 0.75rem; }
.to-cut ul { display: flex; flex-wrap: wrap; gap: 0 0.75rem; margin: 0; padding: 0; }
.to-cut li { display: flex; align-items: center; gap: 0.3rem; margin: 0; }

@media (max-width: 52rem) {
  .viewer { flex: none; height: min(100vw - 1.5rem, 42svh); }

  /* The zoom buttons would cover some nails here, and a pinch does the same job. */
  .viewer :global(button) { display: none; }

  .step-list { flex: none; height: 20rem; }
  .way-back { margin-inline: 0.75rem; }
}
