.toolbar {
  position: absolute;
  inset: 0 0 auto;
  display: flex;
  flex-wrap: wrap;
  align-items: start;
  gap: 0.1rem 0.4rem;
  padding: 0.8rem 1rem 1.6rem;
  background: linear-gradient(#190c17cc, transparent);
  pointer-events: none;
  user-select: none;
}

h1 {
  flex: 1;
  margin: 0;
  font: italic 400 clamp(1rem, 2vw, 1.4rem) / 1.2 var(--font-heading);
  text-shadow: 0 1px 6px #000;
}

.dedication { flex-basis: 100%; margin: 0; font-size: 1rem; text-shadow: 0 1px 6px #000; }
small { display: block; color: var(--gold); font: 0.78rem / 1.6 var(--font-sans); }

button {
  border-color: #e9c07855;
  border-radius: 50%;
  background: #190c17aa;
  color: var(--cream);
  pointer-events: auto;
}

button.worded { border-radius: 2rem; }
button:hover { border-color: var(--gold); background: #190c17; }
