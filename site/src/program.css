.billing {
  position: absolute;
  inset: 0 0 auto;
  padding: 3.5vh 1rem 5vh;
  background: radial-gradient(closest-side, #190c17e6 35%, transparent) center / min(70rem, 180%) 100% no-repeat;
  text-align: center;
  text-shadow: 0 2px 12px #000;
}

h1 {
  margin: 0;
  color: var(--gold);
  font: 400 clamp(1.7rem, min(5.2vw, 8.5vh), 4.6rem) / 1.15 var(--font-heading);
}

.billing p {
  margin: 0.3rem 0 0;
  color: var(--cream);
  font: italic clamp(0.95rem, min(1.6vw, 3vh), 1.35rem) var(--font-heading);
}

.program {
  display: grid;
  gap: 0.75rem;
  width: min(42rem, 100% - 1rem);
  padding: 0.9rem 1.25rem 0.8rem;
  text-align: center;
}

h2 { margin: 0; font: italic 400 clamp(1.25rem, 5vw, 1.75rem) / 1.2 var(--font-heading); }
.piece p { margin: 0.1rem 0 0; color: var(--faded-ink); font-size: 0.85rem; }
.choices { display: flex; flex-wrap: wrap; justify-content: center; gap: 0.5rem; }
.choices .primary { padding-inline: 1.6rem; }

.damaged { margin: 0; padding: 0.4rem 0.8rem; border-radius: 0.4rem; background: var(--wine); color: var(--cream); font-size: 0.85rem; }
.damaged strong { display: block; font-size: 1rem; }
.open-past { justify-self: center; margin-block: -0.3rem; color: var(--wine); }

.tips {
  display: grid;
  grid-template-columns: repeat(auto-fit, minmax(8rem, 1fr));
  gap: 0.4rem 1rem;
  margin: 0;
  padding: 0.65rem 0 0;
  border-top: 1px solid #33201a2e;
  list-style: none;
  font-size: 0.8rem;
  line-height: 1.3;
  text-wrap: balance;
}

.tips li { margin: 0; }
.tips b { display: flex; justify-content: center; align-items: center; gap: 0.3rem; color: var(--wine); }

@media (max-height: 520px) {
  .program { gap: 0.35rem; padding-block: 0.4rem; }
  .piece p { display: none; }
  .tips { padding-top: 0.3rem; }
}
