@import "stet/look";

@palette { color: #14668c }

:root {
  --radius: 10px;
  --font-heading: "Iowan Old Style", "Palatino Linotype", Palatino, Georgia, serif;
  --ink: #0e2c47;
  --frost: rgb(255 255 255 / 0.72);
}

main {
  position: fixed;
  inset: 0;
  overflow: hidden;
  color: var(--ink);
}

.stage {
  position: absolute;
  inset: 0;
  width: 100%;
  height: 100%;
  max-width: none;
  touch-action: none;
  user-select: none;
}

/* The words lie over the sky, and let the pointer through to it. */
.masthead {
  position: absolute;
  top: 20px;
  left: 24px;
  display: grid;
  gap: 10px;
  max-width: 34rem;
  pointer-events: none;

  h1 { margin: 0; font-size: 2.1rem; line-height: 1.1; letter-spacing: -0.01em }
  p { margin: 0; max-width: 27rem; font-size: 1rem; line-height: 1.35 }
  nav { display: flex; gap: 6px }

  button {
    border-color: transparent;
    border-radius: 99px;
    background: rgb(255 255 255 / 0.45);
    color: inherit;
    white-space: nowrap;
    pointer-events: auto;
  }

  button:hover { background: white }
}
