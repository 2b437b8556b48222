.stand {
  width: min(31rem, 100% - 1rem);
  padding: 0.7rem 1.1rem 0.6rem;
  /* The baton passes over the stand as if it weren't there. */
  pointer-events: none;
  user-select: none;
}

p { margin: 0; }

.passages {
  display: flex;
  gap: 3px;
  margin: 0;
  padding: 0;
  list-style: none;
  color: var(--faded-ink);
  font-size: 0.68rem;
  text-align: center;
}

.passages li { flex-basis: 0; margin: 0; }
.passages [aria-current] { color: var(--wine); font-weight: 700; }
.track, .track span { display: block; height: 4px; border-radius: 2px; }
.track { background: #33201a26; }
.track span { background: var(--wine); }

.stand .prompt {
  margin: 0.4rem 0 0.3rem;
  font: italic clamp(0.95rem, 4vw, 1.2rem) / 1.4 var(--font-heading);
  text-align: center;
}

.readings, .place, .reading { display: flex; align-items: center; gap: 0.4rem; }
.readings { justify-content: space-between; font-size: 0.85rem; font-variant-numeric: tabular-nums; }
.bar { min-width: 3.1em; }

.count {
  display: grid;
  place-items: center;
  width: 1.55rem;
  height: 1.55rem;
  border: 1px solid #33201a55;
  border-radius: 50%;
  transition: all 0.25s;
}

.count.lit { background: var(--wine); color: #fff; scale: 1.15; transition: none; }
.reading span:last-child { min-width: 3.4em; text-align: right; }
.dynamic { width: 1.7em; font: italic 700 1.25rem / 1 var(--font-heading); text-align: center; }

/* A phone on its side has little height to spare. */
@media (max-height: 520px) {
  .stand { padding-block: 0.15rem; }
  .passages { display: none; }
  .stand .prompt { margin: 0; font-size: 0.95rem; }
}
