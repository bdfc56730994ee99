@import "stet/look";

@palette { color: #14668c }

:root {
  --radius: 10px;
  --font-heading: "Iowan Old Style", "Palatino Linotype", Palatino, Georgia, serif;
  --ink: #0e2c47;
  --frost: rgb(255 255 255 / 0.72);
}

main {
  position: fixed;
  inset: 0;
  overflow: hidden;
  color: var(--ink);
}

.stage {
  position: absolute;
  inset: 0;
  width: 100%;
  height: 100%;
  max-width: none;
  touch-action: none;
  user-select: none;
}

/* The words lie over the sky, and let the pointer through to it. */
.masthead {
  position: absolute;
  top: 20px;
  left: 24px;
  display: grid;
  gap: 10px;
  max-width: 34rem;
  pointer-events: none;

  h1 { margin: 0; font-size: 2.1rem; line-height: 1.1; letter-spacing: -0.01em }
  p { margin: 0; max-width: 27rem; font-size: 1rem; line-height: 1.35 }
  nav { display: flex; gap: 6px }

  button {
    border-color: transparent;
    border-radius: 99px;
    background: rgb(255 255 255 / 0.45);
    color: inherit;
    white-space: nowrap;
    pointer-events: auto;
  }

  button:hover { background: white }
}

.stage { cursor: crosshair }
.stage[data-tool="push"] :is(.floe, .walrus) { cursor: grab }
.stage[data-tool="push"] { cursor: default }
.stage[data-tool="push"]:active { cursor: grabbing }

/* Lengths inside the stage are in meters. */
.sketch, .blade, .hold { stroke-width: 0.06; stroke-linecap: round; stroke-linejoin: round }
.sketch { fill: rgb(255 255 255 / 0.4); stroke: white; filter: drop-shadow(0 0 0.03px var(--ink)) }
.blade { stroke: #ff5d47; stroke-dasharray: 0.25 0.15 }
.hold { fill: white; stroke: var(--ink); stroke-width: 0.05 }

.dock {
  position: absolute;
  inset: auto 0 16px;
  display: grid;
  justify-items: center;
  gap: 8px;
  color: #e4f4fb;
  pointer-events: none;

  .hint { margin: 0 12px; text-align: center; text-shadow: 0 1px 4px #04182e }

  .bar {
    display: flex;
    align-items: center;
    gap: 10px;
    padding: 6px;
    border: 1px solid rgb(255 255 255 / 0.14);
    border-radius: 16px;
    background: rgb(5 24 45 / 0.8);
    pointer-events: auto;
  }

  .tools, .herd, .kinds { display: flex; gap: 2px }
  .herd { gap: 6px; padding-left: 10px; border-left: 1px solid rgb(255 255 255 / 0.18) }

  button {
    height: 44px;
    border: 0;
    background: none;
    box-shadow: none;
    color: inherit;
    white-space: nowrap;
  }

  button:hover { background: rgb(255 255 255 / 0.12) }
  button:focus-visible { outline-color: white }
  .tools [aria-pressed="true"] { background: #e4f4fb; color: var(--ink) }
  button.call { background: #ffc46b; color: #35200a; font-weight: 600 }
  button.call:hover { background: #ffd693 }

  .kinds button {
    flex-direction: column;
    justify-content: end;
    gap: 1px;
    padding: 2px 7px;

    small { color: inherit; font-size: 11px; line-height: 1.2 }
  }

  .kinds [aria-pressed="true"] { background: rgb(255 255 255 / 0.2); box-shadow: inset 0 0 0 1px #ffc46b }
}

.complaint {
  pointer-events: none;

  path { fill: white }
  text { fill: var(--ink); font-size: 13px; font-weight: 600; text-anchor: middle }
}

@media (prefers-reduced-motion: no-preference) {
  .walrus .tail { transform-origin: -38px -4px; animation: flap 3s ease-in-out infinite alternate }
  .walrus.swimming .tail { animation-duration: 0.5s }
  .walrus.swimming .flipper { transform-origin: 16px -18px; animation: flap 0.7s ease-in-out infinite alternate }
}

@keyframes flap { to { rotate: 22deg } }
