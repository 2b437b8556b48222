@import "stet/look";
@import "./players.css";

@palette { color: #8c1f2f; gray: warm }

:root {
  --font-heading: "Iowan Old Style", "Palatino Linotype", Palatino, "Book Antiqua", Georgia, serif;
  --gold: #e9c078;
  --cream: #f8eeda;
  --night: #190c17;
  --wine: #8c1f2f;
  --ink: #33201a;
  --faded-ink: #6e5543;
}

dialog { --popover: #2b1421; --card: #2b1421; --background: #2b1421; }
dialog h2 { font-family: var(--font-heading); }

/* A review's buttons are at the bottom, where a toast would cover them. */
.reviewing .toasts { --toasts-inset: 1rem 1rem auto auto; }

body { background: var(--night); }

/* The hall fills the window, and the drawings are stacked on it. */
main {
  position: fixed;
  inset: 0;
  overflow: hidden;
  color: var(--cream);
}

.layer {
  position: absolute;
  inset: 0;
  width: 100%;
  height: 100%;
  max-width: none;
}

/* This is where the baton is waved. A finger mustn't scroll it, or a drag select in it. */
.air {
  touch-action: none;
  user-select: none;
  -webkit-user-select: none;
  /* The players get a layer of their own, so the hall isn't painted again for each frame. */
  will-change: transform;
}

.conducting .air { cursor: none; }

/* It's someone else's text, so it keeps its spaces, and no word or pile of accents spills out. */
.dedication {
  overflow: hidden;
  font: italic 1em / 1.35 var(--font-heading);
  overflow-wrap: anywhere;
  white-space: pre-wrap;
}

/* Bravo! goes below a dedication, and not behind it. */
.ovation:has(~ .toolbar .dedication) p { margin-top: max(34vh, 9rem); }

/* A sheet on the music stand, at the bottom of the window. */
.paper {
  position: absolute;
  bottom: 0;
  left: 50%;
  translate: -50%;
  border-radius: 0.6rem 0.6rem 0 0;
  background: linear-gradient(#fbf3df, #f0e2c3);
  box-shadow: 0 0 0 5px #3b2015, 0 0 2.5rem #000a;
  color: var(--ink);
  --muted: #33201a14;
  --secondary: #33201a14;
}
