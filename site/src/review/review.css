.review {
  display: flex;
  flex-direction: column;
  width: min(928px, 100vw - 16px);
  max-width: none;
  max-height: calc(100dvh - 16px);
  padding: 1.4rem 24px;
  border: 1px solid #e9c07866;
  background: linear-gradient(#2b1421, #1d0e1a);
  color: var(--cream);
}

/* Only this part scrolls, so that the buttons stay in view. */
.gazette { margin: -1.4rem -24px 0; padding: 1.4rem 24px 0.8rem; overflow-y: auto; border-bottom: 1px solid #e9c07833; }

hgroup { margin-bottom: 1rem; outline: none; text-align: center; }
.dedication {
  max-width: 46rem;
  margin: 0 auto 0.6rem;
  padding-bottom: 0.5rem;
  border-bottom: 3px double #e9c07866;
  color: var(--cream);
  font-size: clamp(1.05rem, 3.5vw, 1.3rem);
}

.masthead { margin: 0; color: #c9b7a4; font-size: 0.85rem; }

h2 {
  margin: 0.15rem 0 0.35rem;
  color: var(--gold);
  font: 400 clamp(1.5rem, 4vw, 2.3rem) / 1.15 var(--font-heading);
}

.notice {
  max-width: 46rem;
  margin: 0 auto;
  color: var(--cream);
  font: italic clamp(0.9rem, 3vw, 1.05rem) / 1.45 var(--font-heading);
}

.figures { display: flex; flex-wrap: wrap; justify-content: space-evenly; gap: 0.5rem 1.5rem; text-align: center; }
dt { color: #c9b7a4; font-size: 0.78rem; }
dd { margin: 0; font: clamp(1.05rem, 3.5vw, 1.35rem) / 1.3 var(--font-heading); }
footer { justify-content: center; margin-top: 0.8rem; }
footer button:not(.primary) { background: #ffffff1a; }
footer .primary { padding-inline: clamp(0.8rem, 3vw, 2rem); }
.link-to-copy { max-width: 36rem; margin: 1rem auto 0; color: #c9b7a4; text-align: center; }
.link-to-copy input { color: var(--cream); }

/* Four buttons don't fit across a phone, so they go two by two. */
@media (max-width: 520px) {
  footer { display: grid; grid-template-columns: 1fr 1fr; }
}
