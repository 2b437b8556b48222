.past {
  width: min(60rem, 100vw - 16px);
  max-width: none;
  max-height: calc(100dvh - 16px);
  border: 1px solid #e9c07866;
  color: var(--cream);
  --muted: #ffffff14;
  --accent: #ffffff14;
}

header { display: flex; justify-content: space-between; align-items: center; }
h2 { margin: 0; color: var(--gold); font-size: 1.5rem; font-weight: 400; }
.row-link { color: var(--gold); font: italic 1.05rem / 1.3 var(--font-heading); text-align: start; white-space: normal; }
