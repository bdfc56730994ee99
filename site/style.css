@import "stet/look";

/* A window gets the rules for each part, and then just one of the three layouts at the end of this
   file. The row of scenes, the hint for the keys and the cards fit themselves to the window in the
   same way in any layout, so their sizes are with their other rules. */

@palette { color: #14668c }

:root {
  --radius: 10px;
  --font-heading: "Iowan Old Style", "Palatino Linotype", Palatino, Georgia, serif;
  --ink: #0e2c47;
  --glass: rgb(5 24 45 / 0.8);
  --weight: #ff9d8a;
  --lift: #8ff5d4;
  --divider: 1px solid rgb(255 255 255 / 0.18);
}

/* Everything that lies over the sea has its own cell, so none of it can cover the rest. If there
   isn't room for it all, the end of the news gives way. The layouts give the cells their places. */
main { position: fixed; inset: 0; display: grid; overflow: hidden; color: var(--ink) }

.masthead, .dock { display: contents }

/* These let the pointer through to the sea, apart from their controls. */
.masthead > *, .actions, .panels, .dock > * { position: relative; pointer-events: none }

.masthead {
  h1 { grid-area: title; place-self: center start; margin: 0; letter-spacing: -0.01em }
  .news { grid-area: news; display: grid; align-content: start; gap: 8px; padding-top: 2px; overflow: hidden }
  p { margin: 0; line-height: 1.35 }
  .unkept { font-weight: 600 }

  nav {
    grid-area: scenes;
    place-self: start;
    display: flex;
    max-width: 100%;

    @media (width > 1000px) { gap: 6px }
    @media (width <= 1000px) { gap: 4px; overflow-x: auto; scrollbar-width: none; pointer-events: auto }
  }
}

.actions {
  grid-area: actions;
  align-self: center;
  display: flex;

  > div { display: flex }
}

:is(.masthead, .actions) button {
  border-color: transparent;
  border-radius: 99px;
  background: rgb(255 255 255 / 0.45);
  color: inherit;
  white-space: nowrap;
  pointer-events: auto;

  &:hover { background: white }
  &[aria-pressed="true"] { background: var(--ink); color: white }
}

/* The crosshair stands in for the sea's focus ring. It and its hint only show for the keys. */
.stage {
  position: absolute;
  inset: 0;
  width: 100%;
  height: 100%;
  max-width: none;
  cursor: crosshair;
  touch-action: none;
  user-select: none;

  &[data-tool="push"] { cursor: default }
  &[data-tool="push"]:active { cursor: grabbing }
  &[data-tool="push"] :is(.floe, .walrus) { cursor: grab }
  &.paused .walrus :is(.tail, .flipper) { animation-play-state: paused }
  &:focus { outline: none }
  &:not(:focus-visible) .crosshair { visibility: hidden }
  &:not(:focus-visible) ~ .dock .for-keys { display: none }
}

.crosshair { fill: none; stroke: var(--ink); stroke-width: 2; filter: drop-shadow(0 0 1px white) drop-shadow(0 0 1px white) }

/* Lengths inside the stage are in meters. */
.sketch, .blade, .hold, .past-hold { stroke-width: 0.06; stroke-linecap: round; stroke-linejoin: round }
.sketch { fill: rgb(255 255 255 / 0.4); stroke: white; filter: drop-shadow(0 0 0.03px var(--ink)) }
.blade { stroke: #ff5d47; stroke-dasharray: 0.25 0.15 }
.hold, .past-hold { fill: white; stroke: var(--ink); stroke-width: 0.05 }
.past-hold { opacity: 0.5 }

.dock {
  color: #e4f4fb;

  .hints { grid-area: hints; display: grid; place-content: end center; justify-items: center; gap: 8px }
  .bar { grid-area: bar; justify-self: center; border-radius: 16px }
  .hint { margin: 0; padding: 2px 12px; border-radius: 99px; background: rgb(5 24 45 / 0.55); text-align: center }

  /* Here the hint for the keys fits between the cards, so they needn't move up for it. */
  @media (width >= 1101px) {
    .for-keys { position: absolute; bottom: calc(100% + 8px); justify-self: center }
  }

  .bar, .clock {
    display: flex;
    border: 1px solid rgb(255 255 255 / 0.14);
    background: var(--glass);
    pointer-events: auto;
  }

  .tools, .kinds { display: flex; gap: 2px }
  .herd { display: flex; gap: 6px }

  button {
    height: 44px;
    border: 0;
    background: none;
    box-shadow: none;
    color: inherit;
    white-space: nowrap;
  }

  button:hover { background: rgb(255 255 255 / 0.12) }
  button:focus-visible { outline-color: white }
  .tools [aria-pressed="true"] { background: #e4f4fb; color: var(--ink) }
  button.call { background: #ffc46b; color: #35200a; font-weight: 600 }
  button.call:hover { background: #ffd693 }

  .kinds button {
    flex-direction: column;
    justify-content: end;
    gap: 1px;
    padding-block: 2px;

    small { color: inherit; font-size: 11px; line-height: 1.2 }
  }

  .kinds [aria-pressed="true"] { background: rgb(255 255 255 / 0.2); box-shadow: inset 0 0 0 1px #ffc46b }
}

.dock .clock {
  grid-area: clock;
  align-self: start;
  align-items: center;
  justify-content: space-around;
  gap: 0 2px;
  padding-inline: 3px;
  border-radius: 14px;

  button { flex: none; min-height: 0 }
  .pause, .speed { padding: 0 }
  .pause svg { fill: currentColor }
  button:disabled { opacity: 0.4 }
  .time { display: flex; flex: 1 1 11rem; align-items: center; gap: 6px; padding-inline: 6px }
  input { flex: 1; width: 0; margin: 0 }
  input + span { width: 4.4rem; font-size: 13px; font-variant-numeric: tabular-nums; text-align: end; white-space: nowrap }
}

.time-frame {
  --edge: white;

  position: absolute;
  inset: 0;
  border: 4px solid var(--edge);
  pointer-events: none;

  &.past { --edge: #ffc46b; background: rgb(255 170 60 / 0.1) }

  /* Each layout hangs this label from the left or the right of the frame. */
  strong { position: absolute; padding-block: 3px; background: var(--edge); font-size: 13px }
}

.complaint {
  pointer-events: none;

  path { fill: white }
  text { fill: var(--ink); font-size: 13px; font-weight: 600; text-anchor: middle }
}

@media (prefers-reduced-motion: no-preference) {
  .walrus .tail { transform-origin: -38px -4px; animation: flap 3s ease-in-out infinite alternate }
  .walrus.swimming .tail { animation-duration: 0.5s }
  .walrus.swimming .flipper { transform-origin: 16px -18px; animation: flap 0.7s ease-in-out infinite alternate }
}

@keyframes flap { to { rotate: 22deg } }

.forces {
  pointer-events: none;

  .displaced { fill: var(--lift); fill-opacity: 0.14 }
  .weight { color: #b3261e }
  .lift { color: #045c48 }
  path { fill: none; stroke: currentColor; stroke-width: 0.07; stroke-linecap: round; stroke-linejoin: round }
  circle { fill: currentColor; stroke: white; stroke-width: 0.03 }

  text {
    fill: currentColor;
    stroke: #c3e9f2;
    stroke-width: 3px;
    stroke-linejoin: round;
    paint-order: stroke;
    font-size: 13px;
    font-weight: 700;
  }
}

/* The cards sit in the deep corners, where the ice seldom goes. */
.panels {
  grid-area: panels;
  align-self: end;
  display: flex;
  justify-content: space-between;

  @media (width > 720px) { align-items: end }

  /* In a narrow window, they share a strip that scrolls sideways. */
  @media (width <= 720px) { align-items: stretch; gap: 8px; margin-inline: -8px; padding-inline: 8px; overflow-x: auto }
}

.panel {
  border: 1px solid rgb(255 255 255 / 0.12);
  border-radius: 16px;
  color: #e4f4fb;

  p { margin: 8px 0 0; color: #b4d2e2; font-size: 12.5px; line-height: 1.4 }
  strong { color: white }

  @media (width > 720px) { background: rgb(5 24 45 / 0.55) }
  @media (width <= 720px) { flex: none; background: var(--glass) }

  @media (height > 560px) {
    h2 { margin: 0 0 8px; font-size: 1.05rem }
    dl { gap: 3px }

    @media (width > 720px) { width: 280px; padding: 14px 16px }
    @media (width <= 720px) { width: 250px; padding: 10px 14px }
  }

  @media (height <= 560px) {
    width: 200px;
    padding: 6px 12px;
    font-size: 13px;
    line-height: 1.3;

    h2 { margin: 0 0 2px; font-size: 14px }
    dl { gap: 1px }
    &.figures p { display: none }
  }

  /* Only a large window has room for the cards to explain themselves. */
  @media (width <= 720px), (height <= 640px) {
    &.chart p, &.figures p span { display: none }
  }
}

.figures {
  dl { display: grid; grid-template-columns: 1fr; margin: 0 }
  dl > div { display: flex; justify-content: space-between }
  dt, dd { margin: 0; color: inherit; font: inherit; font-variant-numeric: tabular-nums }
  .weight { padding-top: 4px; border-top: 1px solid rgb(255 255 255 / 0.2); color: var(--weight); font-weight: 600 }
  .lift { color: var(--lift); font-weight: 600 }
}

.chart {
  svg { display: block; width: 100%; overflow: visible }
  polyline { fill: none; stroke-linejoin: round }
  .laden { stroke: #e4f4fb; stroke-width: 2 }
  .bare { stroke: #7fa9c2; stroke-dasharray: 3 3 }
  .leader { stroke: rgb(255 255 255 / 0.25) }
  .now { fill: #ffc46b; stroke: var(--ink); stroke-width: 1.5 }
  .valley polygon { fill: #d6f0fb }
  .valley path { stroke: #35b5e8; stroke-width: 1 }
}

.help {
  width: min(50rem, 100vw - 2rem);

  h2 { margin-top: 0 }
  ul { display: grid; gap: 6px; padding-left: 1.2em }
  dl.shortcuts { display: block; columns: 13rem; column-gap: 32px; margin-block: 16px }
  dl.shortcuts > * { break-inside: avoid }

  /* The button takes the focus, which would otherwise scroll the heading out of sight. */
  footer { position: sticky; bottom: 0 }
}

.spray { stroke: white; stroke-width: 0.09; stroke-linecap: round; opacity: 0.9 }

.cry {
  fill: var(--ink);
  font: italic 700 1.9rem var(--font-heading);
  text-anchor: middle;
  pointer-events: none;
  animation: appear 0.4s;
}

@keyframes appear { from { opacity: 0 } }

/* The three layouts. No window matches two of them, so a change to one leaves the rest alone. */

/* 1. A desktop or a tablet. The clock is in the sky, where there's room for its words. */
@media (width > 720px) and (height > 560px) {
  main {
    grid-template:
      "title  actions actions" auto
      "scenes scenes  clock" auto
      "news   news    ." minmax(0, auto)
      "panels panels  panels" minmax(min-content, 1fr)
      "hints  hints   hints" auto
      "bar    bar     bar" auto
      / minmax(0, 1fr) auto clamp(16rem, 100vw - 38rem, 30rem);
    gap: 8px;
  }

  .masthead p { max-width: 27rem }
  .actions { justify-self: end }

  /* The label hangs just under the waterline, or above it where the figures reach that high. */
  .time-frame strong {
    left: 0;
    padding-inline: 5px 10px;
    border-radius: 0 99px 99px 0;
    font-size: clamp(13px, 1.6vw, 18px);

    @media (height > 760px) { top: 44% }
    @media (height <= 760px) { top: 32% }
  }

  .dock {
    .bar { align-items: center; gap: 10px; padding: 6px }
    .herd { padding-left: 10px; border-left: var(--divider) }
    .kinds button { padding-inline: 7px }

    /* It hangs down past its cell, so that wrapping onto two lines doesn't push the news down. */
    .clock { grid-row-end: panels; flex-wrap: wrap; padding-block: 3px }
    .clock :is(button, input) { height: 36px }
    .clock :is(.pause, .speed) { width: 5.2rem }
  }

  @media (width > 1000px) {
    main { padding: 20px 24px 16px }
    .masthead h1 { font-size: 2.1rem; line-height: 1.1 }
    .masthead p { font-size: 1rem }
    .actions { gap: 20px; > div { gap: 6px } }
  }

  @media (width <= 1000px) {
    main { padding: 12px 12px 16px }
    .masthead h1 { font-size: 1.6rem; line-height: 32px }
    .masthead p { font-size: 0.95rem }
    .actions { gap: 10px; > div { gap: 4px } }
    .dock :is(.tools, .herd) > button { padding-inline: 10px }
  }
}

/* 2. A phone that's held upright. It's all one column, and the clock and two rows of buttons are
   at the bottom. */
@media (width <= 720px) and (height > 560px), (width < 568px) {
  main {
    grid-template:
      "title" auto
      "scenes" auto
      "actions" auto
      "news" minmax(36px, auto)
      "panels" minmax(min-content, 1fr)
      "hints" auto
      "clock" auto
      "bar" auto
      / minmax(0, 1fr);
  }

  .masthead {
    h1 { margin-left: 4px; line-height: 32px }
    button { padding-inline: 8px; font-size: 13px }
    .news { margin-left: 4px }
  }

  .actions {
    justify-self: stretch;
    flex-wrap: wrap;
    justify-content: space-between;
    gap: 2px;

    > div { gap: 2px }
    button:not(.icon) { padding-inline: 7px }

    /* This row is full, so Units hangs below its end, beside the news. */
    .units { position: absolute; top: calc(100% + 6px) }
  }

  .time-frame strong { top: 12px; right: 0; padding-inline: 10px 5px; border-radius: 99px 0 0 99px }
  .panels { pointer-events: auto }

  .dock {
    .bar { flex-direction: column; align-items: stretch; width: 100% }
    .tools > button, .call { flex: 1; padding-inline: 4px }
    .herd > button:not(.call) { padding-inline: 8px }
    .kinds button { padding-inline: 5px }
    .clock :is(.pause, .speed) { width: 36px }
    .clock .word { display: none }
  }

  @media (width > 389px) {
    .masthead .news { margin-right: 42px }
    .actions .units { right: 0 }
  }

  /* On the narrowest, "?" hangs beside Units. */
  @media (width <= 389px) {
    .masthead .news { margin-right: 80px }
    .actions .units { right: 40px }
    .actions .how { position: absolute; top: calc(100% + 6px); right: 0 }
    .actions button, .dock button { font-size: 13px }
  }

  @media (height > 760px) {
    main { gap: 6px; padding: 12px 8px 8px }

    .dock {
      .hint { font-size: 13px }
      .bar { gap: 6px; padding: 6px }
      .clock { padding-block: 3px }
      .clock :is(button, input) { height: 36px }
    }
  }

  /* A short phone's dock is packed tighter, to stay clear of the first scene's berg. */
  @media (height <= 760px) {
    main { gap: 3px; padding: 12px 8px 4px }

    .dock {
      .hints { gap: 2px }
      .hint { padding-block: 0; font-size: 12px }
      .bar { gap: 2px; padding: 3px }
      .tools button, .clock :is(button, input) { height: 32px; min-height: 0 }
    }
  }

  /* The title and the news shrink if the window is either very narrow or very short. */
  @media (height > 560px) and (width > 389px) {
    .masthead h1 { font-size: 1.6rem }
    .masthead p { max-width: 27rem; font-size: 0.95rem }
  }

  @media (height > 560px) and (width <= 389px) {
    .masthead h1 { font-size: 1.4rem }
    .masthead p { max-width: 27rem; font-size: 0.85rem }
  }

  @media (height <= 560px) {
    .masthead h1 { font-size: 1.3rem }
    .masthead p { font-size: 0.85rem }
  }
}

/* 3. A phone that's held sideways. The clock and the dock are each one row, with one hint. */
@media (width >= 568px) and (height <= 560px) {
  main { gap: 3px 8px; padding: 6px 8px 4px }
  .masthead nav, .actions { align-items: center; min-height: 36px }
  .masthead p { font-size: 0.85rem }
  .time-frame strong { right: 0; padding-inline: 10px 5px; border-radius: 99px 0 0 99px }

  .dock {
    .hint { padding-block: 0; font-size: 12px }
    .stage:focus-visible ~ & .hint:not(.for-keys) { display: none }
    .bar { padding: 3px }
    .clock :is(button, input) { height: 32px }
    .clock button { width: 36px; min-width: 0 }
    .clock .word { display: none }
  }

  /* On a large one, the clock is beside the scenes. */
  @media (width > 720px) {
    main {
      grid-template:
        "title  actions actions" auto
        "scenes scenes  clock" auto
        "news   news    news" minmax(0, auto)
        "panels panels  panels" minmax(min-content, 1fr)
        "hints  hints   hints" auto
        "bar    bar     bar" auto
        / minmax(0, 1fr) auto clamp(18rem, 100vw - 30rem, 30rem);
    }

    .masthead h1 { font-size: 1.3rem }
    .masthead .news { margin-right: 110px }
    .actions { justify-self: end }
    .time-frame strong { top: 84px }

    .dock {
      .bar { align-items: center; gap: 10px }
      .herd { padding-left: 10px; border-left: var(--divider) }
      .kinds button { padding-inline: 7px }
    }

    @media (width > 1000px) {
      .masthead h1 { line-height: 1.1 }
      .actions { gap: 20px; > div { gap: 6px } }
    }

    @media (width <= 1000px) {
      .masthead h1 { line-height: 32px }
      .actions { gap: 10px; > div { gap: 4px } }
      .dock :is(.tools, .herd) > button { padding-inline: 10px }
    }
  }

  /* On a small one, the clock is beside the hint, and each tool's name is under its icon. */
  @media (width <= 720px) {
    main {
      grid-template:
        "title  actions actions" auto
        "scenes scenes  scenes" auto
        "news   news    news" minmax(0, auto)
        "panels panels  panels" minmax(min-content, 1fr)
        "hints  hints   clock" auto
        "bar    bar     bar" auto
        / minmax(0, 1fr) auto 55%;
    }

    .masthead h1 { margin-left: 4px; font-size: 1rem; line-height: 1.1 }
    .masthead button { padding-inline: 8px; font-size: 13px }
    .masthead .news { margin-left: 4px }
    .actions { justify-self: stretch; justify-content: space-between; gap: 6px; > div { gap: 2px } }
    .actions button:not(.icon) { padding-inline: 7px }
    .time-frame strong { top: 46px }

    .dock {
      .bar { align-items: stretch; gap: 6px; width: 100% }
      .tools, .herd { flex: auto }
      .tools > button, .call { flex: 1; padding-inline: 4px }
      .tools > button { flex-direction: column; gap: 1px; min-height: 0; font-size: 12px; line-height: 1.2 }
      .herd > button:not(.call) { padding-inline: 8px }
      .kinds button { padding-inline: 5px }
      .clock { align-self: end }
      .clock input { min-height: 0 }
    }
  }
}
