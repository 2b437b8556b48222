@import "stet/look";
@import "./players.css";

@palette { color: #e2b45f; gray: warm }

:root {
  --font-heading: "Iowan Old Style", "Palatino Linotype", Palatino, "Book Antiqua", Georgia, serif;
  --gold: #e9c078;
  --cream: #f8eeda;
  --night: #190c17;
}

body { background: var(--night); }

/* The hall fills the window, and the drawings are stacked on it. */
main {
  position: fixed;
  inset: 0;
  overflow: hidden;
  color: var(--cream);
}

.layer {
  position: absolute;
  inset: 0;
  width: 100%;
  height: 100%;
  max-width: none;
}

/* This is where the baton is waved. A finger mustn't scroll it, or a drag select in it. */
.air {
  touch-action: none;
  user-select: none;
  -webkit-user-select: none;
  /* The players get a layer of their own, so the hall isn't painted again for each frame. */
  will-change: transform;
}

.conducting .air { cursor: none; }
