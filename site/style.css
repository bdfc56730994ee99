@import "stet/look";

@palette { color: #14668c }

:root {
  --radius: 10px;
  --font-heading: "Iowan Old Style", "Palatino Linotype", Palatino, Georgia, serif;
  --ink: #0e2c47;
  --glass: rgb(5 24 45 / 0.8);
  --weight: #ff9d8a;
  --lift: #8ff5d4;
}

/* Everything that lies over the sea has its own cell, so none of it can cover the rest. If there
   isn't room for it all, the end of the news gives way. */
main {
  position: fixed;
  inset: 0;
  display: grid;
  grid-template:
    "title  actions actions" auto
    "scenes scenes  clock" auto
    "news   news    ." minmax(0, auto)
    "panels panels  panels" minmax(min-content, 1fr)
    "hints  hints   hints" auto
    "bar    bar     bar" auto
    / minmax(0, 1fr) auto clamp(16rem, 100vw - 38rem, 30rem);
  gap: 8px;
  padding: 20px 24px 16px;
  overflow: hidden;
  color: var(--ink);
}

.masthead, .dock { display: contents }

/* These let the pointer through to the sea, apart from their controls. */
.masthead > *, .actions, .panels, .dock > * { position: relative; pointer-events: none }

.stage {
  position: absolute;
  inset: 0;
  width: 100%;
  height: 100%;
  max-width: none;
  touch-action: none;
  user-select: none;
}

.masthead {
  h1 { grid-area: title; place-self: center start; margin: 0; font-size: 2.1rem; line-height: 1.1; letter-spacing: -0.01em }
  nav { grid-area: scenes; place-self: start; display: flex; gap: 6px; max-width: 100% }
  .news { grid-area: news; display: grid; align-content: start; gap: 8px; padding-top: 2px; overflow: hidden }
  p { margin: 0; max-width: 27rem; font-size: 1rem; line-height: 1.35 }
  .unkept { font-weight: 600 }
}

.actions {
  grid-area: actions;
  place-self: center end;
  display: flex;
  gap: 20px;

  > div { display: flex; gap: 6px }
}

:is(.masthead, .actions) button {
  border-color: transparent;
  border-radius: 99px;
  background: rgb(255 255 255 / 0.45);
  color: inherit;
  white-space: nowrap;
  pointer-events: auto;

  &:hover { background: white }
  &[aria-pressed="true"] { background: var(--ink); color: white }
}

.stage { cursor: crosshair }
.stage[data-tool="push"] :is(.floe, .walrus) { cursor: grab }
.stage[data-tool="push"] { cursor: default }
.stage[data-tool="push"]:active { cursor: grabbing }

/* Lengths inside the stage are in meters. */
.sketch, .blade, .hold, .past-hold { stroke-width: 0.06; stroke-linecap: round; stroke-linejoin: round }
.sketch { fill: rgb(255 255 255 / 0.4); stroke: white; filter: drop-shadow(0 0 0.03px var(--ink)) }
.blade { stroke: #ff5d47; stroke-dasharray: 0.25 0.15 }
.hold, .past-hold { fill: white; stroke: var(--ink); stroke-width: 0.05 }
.past-hold { opacity: 0.5 }

/* The crosshair stands in for the sea's focus ring. */
.stage:focus { outline: none }
.crosshair { fill: none; stroke: var(--ink); stroke-width: 2; filter: drop-shadow(0 0 1px white) drop-shadow(0 0 1px white) }
.stage:not(:focus-visible) .crosshair { visibility: hidden }
.stage:not(:focus-visible) ~ .dock .for-keys { display: none }

.dock {
  color: #e4f4fb;

  .hints { grid-area: hints; display: grid; place-content: end center; justify-items: center; gap: 8px }
  .bar { grid-area: bar; justify-self: center }
  .hint { margin: 0; padding: 2px 12px; border-radius: 99px; background: rgb(5 24 45 / 0.55); text-align: center }

  .bar, .clock {
    display: flex;
    align-items: center;
    gap: 10px;
    padding: 6px;
    border: 1px solid rgb(255 255 255 / 0.14);
    border-radius: 16px;
    background: var(--glass);
    pointer-events: auto;
  }

  .tools, .herd, .kinds { display: flex; gap: 2px }
  .herd { gap: 6px; padding-left: 10px; border-left: 1px solid rgb(255 255 255 / 0.18) }

  button {
    height: 44px;
    border: 0;
    background: none;
    box-shadow: none;
    color: inherit;
    white-space: nowrap;
  }

  button:hover { background: rgb(255 255 255 / 0.12) }
  button:focus-visible { outline-color: white }
  .tools [aria-pressed="true"] { background: #e4f4fb; color: var(--ink) }
  button.call { background: #ffc46b; color: #35200a; font-weight: 600 }
  button.call:hover { background: #ffd693 }

  .kinds button {
    flex-direction: column;
    justify-content: end;
    gap: 1px;
    padding: 2px 7px;

    small { color: inherit; font-size: 11px; line-height: 1.2 }
  }

  .kinds [aria-pressed="true"] { background: rgb(255 255 255 / 0.2); box-shadow: inset 0 0 0 1px #ffc46b }
}

/* The clock is part of the dock on a phone. Elsewhere there's more room for it in the sky. */
.dock .clock {
  grid-area: clock / clock / panels;
  align-self: start;
  flex-wrap: wrap;
  justify-content: space-around;
  gap: 0 2px;
  padding: 3px;
  border-radius: 14px;

  button { flex: none; height: 36px; min-height: 0 }
  .pause, .speed { width: 5.2rem; padding: 0 }
  .pause svg { fill: currentColor }
  button:disabled { opacity: 0.4 }
  .time { display: flex; flex: 1 1 11rem; align-items: center; gap: 6px; padding-inline: 6px }
  input { flex: 1; width: 0; height: 36px; margin: 0 }
  input + span { width: 4.4rem; font-size: 13px; font-variant-numeric: tabular-nums; text-align: end; white-space: nowrap }
}

.time-frame {
  --edge: white;

  position: absolute;
  inset: 0;
  border: 4px solid var(--edge);
  pointer-events: none;

  &.past { --edge: #ffc46b; background: rgb(255 170 60 / 0.1) }

  /* It hangs just under the waterline. */
  strong {
    position: absolute;
    top: 44%;
    left: 0;
    padding: 3px 10px 3px 5px;
    border-radius: 0 99px 99px 0;
    background: var(--edge);
    font-size: clamp(13px, 1.6vw, 18px);
  }
}

.complaint {
  pointer-events: none;

  path { fill: white }
  text { fill: var(--ink); font-size: 13px; font-weight: 600; text-anchor: middle }
}

@media (prefers-reduced-motion: no-preference) {
  .walrus .tail { transform-origin: -38px -4px; animation: flap 3s ease-in-out infinite alternate }
  .walrus.swimming .tail { animation-duration: 0.5s }
  .walrus.swimming .flipper { transform-origin: 16px -18px; animation: flap 0.7s ease-in-out infinite alternate }
}

.stage.paused .walrus :is(.tail, .flipper) { animation-play-state: paused }

@keyframes flap { to { rotate: 22deg } }

.forces {
  pointer-events: none;

  .displaced { fill: var(--lift); fill-opacity: 0.14 }
  .weight { color: #b3261e }
  .lift { color: #045c48 }
  path { fill: none; stroke: currentColor; stroke-width: 0.07; stroke-linecap: round; stroke-linejoin: round }
  circle { fill: currentColor; stroke: white; stroke-width: 0.03 }

  text {
    fill: currentColor;
    stroke: #c3e9f2;
    stroke-width: 3px;
    stroke-linejoin: round;
    paint-order: stroke;
    font-size: 13px;
    font-weight: 700;
  }
}

/* The cards sit in the deep corners, where the ice seldom goes. */
.panels {
  grid-area: panels;
  align-self: end;
  display: flex;
  align-items: end;
  justify-content: space-between;
}

.panel {
  width: 280px;
  padding: 14px 16px;
  border: 1px solid rgb(255 255 255 / 0.12);
  border-radius: 16px;
  background: rgb(5 24 45 / 0.55);
  color: #e4f4fb;

  h2 { margin: 0 0 8px; font-size: 1.05rem }
  p { margin: 8px 0 0; color: #b4d2e2; font-size: 12.5px; line-height: 1.4 }
  strong { color: white }
}

.figures {
  dl { display: grid; grid-template-columns: 1fr; gap: 3px; margin: 0 }
  dl > div { display: flex; justify-content: space-between }
  dt, dd { margin: 0; color: inherit; font: inherit; font-variant-numeric: tabular-nums }
  .weight { padding-top: 4px; border-top: 1px solid rgb(255 255 255 / 0.2); color: var(--weight); font-weight: 600 }
  .lift { color: var(--lift); font-weight: 600 }
}

.chart {
  svg { display: block; width: 100%; overflow: visible }
  polyline { fill: none; stroke-linejoin: round }
  .laden { stroke: #e4f4fb; stroke-width: 2 }
  .bare { stroke: #7fa9c2; stroke-dasharray: 3 3 }
  .leader { stroke: rgb(255 255 255 / 0.25) }
  .now { fill: #ffc46b; stroke: var(--ink); stroke-width: 1.5 }
  .valley polygon { fill: #d6f0fb }
  .valley path { stroke: #35b5e8; stroke-width: 1 }
}

.help {
  width: min(50rem, 100vw - 2rem);

  h2 { margin-top: 0 }
  ul { display: grid; gap: 6px; padding-left: 1.2em }
  dl.shortcuts { display: block; columns: 13rem; column-gap: 32px; margin-block: 16px }
  dl.shortcuts > * { break-inside: avoid }

  /* The button takes the focus, which would otherwise scroll the heading out of sight. */
  footer { position: sticky; bottom: 0 }
}

.spray { stroke: white; stroke-width: 0.09; stroke-linecap: round; opacity: 0.9 }

.cry {
  fill: var(--ink);
  font: italic 700 1.9rem var(--font-heading);
  text-anchor: middle;
  pointer-events: none;
  animation: appear 0.4s;
}

@keyframes appear { from { opacity: 0 } }

/* Here the hint for the keys fits between the cards, so they needn't move up for it. */
@media (min-width: 1101px) {
  .dock .hints .for-keys { position: absolute; bottom: calc(100% + 8px); justify-self: center }
}

@media (max-width: 1000px) {
  main { padding: 12px 12px 16px }
  .masthead h1 { font-size: 1.6rem; line-height: 32px }
  .masthead nav { gap: 4px; overflow-x: auto; scrollbar-width: none; pointer-events: auto }
  .masthead p { font-size: 0.95rem }
  .actions { gap: 10px }
  .actions > div { gap: 4px }
  .dock :is(.tools, .herd) > button { padding-inline: 10px }
}

/* The figures reach the waterline here. */
@media (max-height: 760px) {
  .time-frame strong { top: 32% }
}

@media (max-height: 640px) {
  .chart p, .figures p span { display: none }
}

/* On a phone, the dock has two rows, and the cards share a strip that scrolls sideways. */
@media (max-width: 720px) {
  main {
    grid-template:
      "title" auto
      "scenes" auto
      "actions" auto
      "news" minmax(36px, auto)
      "panels" minmax(min-content, 1fr)
      "hints" auto
      "clock" auto
      "bar" auto
      / minmax(0, 1fr);
    gap: 6px;
    padding: 12px 8px 8px;
  }

  .masthead :is(h1, .news) { margin-left: 4px }
  .masthead button { padding-inline: 8px; font-size: 13px }
  .actions { justify-self: stretch; flex-wrap: wrap; justify-content: space-between; gap: 2px }
  .actions > div { gap: 2px }
  .actions button:not(.icon) { padding-inline: 7px }

  /* That row is full, so Units hangs below its end, beside the news. */
  .actions .units { position: absolute; top: calc(100% + 6px); right: 0 }
  .masthead .news { margin-right: 42px }

  .dock {
    .hint { font-size: 13px }
    .clock { grid-row: clock; flex-wrap: nowrap }
    .clock :is(.pause, .speed) { width: 36px }
    .clock .word { display: none }
    .bar { flex-direction: column; align-items: stretch; gap: 6px; width: 100% }
    .tools > button, .herd > button.call { flex: 1; padding-inline: 4px }
    .herd { padding: 0; border: 0 }
    .herd > button { padding-inline: 8px }
    .kinds button { padding-inline: 5px }
  }

  .panels {
    align-items: stretch;
    gap: 8px;
    margin-inline: -8px;
    padding-inline: 8px;
    overflow-x: auto;
    pointer-events: auto;
  }

  .panel { flex: none; width: 250px; padding: 10px 14px; background: var(--glass) }
  .chart p, .figures p span { display: none }
  .time-frame strong { top: 12px; right: 0; left: auto; padding-inline: 10px 5px; border-radius: 99px 0 0 99px }
}

/* On the narrowest phones, "?" hangs there too. */
@media (max-width: 389px) {
  .actions .how { position: absolute; top: calc(100% + 6px); right: 0 }
  .actions .units { right: 40px }
  .masthead .news { margin-right: 80px }
  .masthead h1 { font-size: 1.4rem }
  .masthead p { font-size: 0.85rem }
  .actions button, .dock button { font-size: 13px }
}

/* A short phone's dock is packed tighter, to stay clear of the first scene's berg. */
@media (max-width: 720px) and (max-height: 760px) {
  main { gap: 3px; padding-bottom: 4px }

  .dock {
    .hints { gap: 2px }
    .hint { padding-block: 0; font-size: 12px }
    .bar { gap: 2px; padding: 3px }
    .clock { padding-block: 0 }
    .tools button, .clock :is(button, input) { height: 32px; min-height: 0 }
  }
}

@media (max-height: 560px) {
  .masthead h1 { font-size: 1.3rem }
  .masthead p { max-width: none; font-size: 0.85rem }
  .panel { width: 200px; padding: 6px 12px; font-size: 13px; line-height: 1.3 }
  .panel h2 { margin-bottom: 2px; font-size: 14px }
  .panel p { display: none }
  .figures dl { gap: 1px }
}

/* On a phone that's held sideways, the clock and the dock are each one row, with one hint. */
@media (max-height: 560px) and (min-width: 568px) {
  main { gap: 3px 8px; padding: 6px 8px 4px; grid-template-columns: minmax(0, 1fr) auto clamp(18rem, 100vw - 30rem, 30rem) }
  .masthead nav, .actions { min-height: 36px; align-items: center }
  .masthead .news { grid-column: 1 / -1; margin-right: 110px }
  .time-frame strong { top: 84px; right: 0; left: auto; padding-inline: 10px 5px; border-radius: 99px 0 0 99px; font-size: 13px }
  .stage:focus-visible ~ .dock .hint:not(.for-keys) { display: none }

  .dock {
    .hint { padding-block: 0; font-size: 12px }
    .bar { padding: 3px }
    .clock { grid-row: clock; flex-wrap: nowrap; padding-block: 0 }
    .clock :is(button, input) { height: 32px }
    .clock :is(button, .pause, .speed) { width: 36px; min-width: 0 }
    .clock .word { display: none }
  }
}

/* If it's a small one, the clock is beside the hint, and each tool's name is under its icon. */
@media (max-height: 560px) and (568px <= width <= 720px) {
  main {
    grid-template:
      "title  actions actions" auto
      "scenes scenes  scenes" auto
      "news   news    news" minmax(0, auto)
      "panels panels  panels" minmax(min-content, 1fr)
      "hints  hints   clock" auto
      "bar    bar     bar" auto
      / minmax(0, 1fr) auto 55%;
  }

  .masthead h1 { font-size: 1rem; line-height: 1.1 }
  .masthead .news { margin-right: 0 }
  .actions { flex-wrap: nowrap; gap: 6px }
  .actions .units { position: static }
  .time-frame strong { top: 46px }
  .panels { pointer-events: none }

  .dock {
    .clock { align-self: end }
    .bar { flex-direction: row; gap: 6px }
    .tools, .herd { flex: auto }
    .tools button { flex-direction: column; gap: 1px; height: 44px; font-size: 12px; line-height: 1.2 }
  }
}
