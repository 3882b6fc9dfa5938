@import "stet/look";

@palette { color: #ffd34d; gray: cool }

:root {
  --font-heading: "Iowan Old Style", "Palatino Linotype", Palatino, Georgia, serif;
  --night: #07090b;
  --line: #ffd34d;
  --chalk: #ece6d6;
  --faint: #9aa4a8;
  --alarm: #ff7a66;
}

html, body, .game { background: var(--night); color: var(--chalk) }

/* The game fills the window, and the map takes whatever the bars leave. */
.game {
  display: grid;
  grid-template: auto minmax(0, 1fr) auto / minmax(0, 1fr);
  gap: 0.6rem;
  box-sizing: border-box;
  height: 100dvh;
  min-height: 20rem;
  max-width: 110rem;
  margin: 0 auto;
  padding: 0.8rem 1.5rem;
}

.game > header { display: flex; align-items: center; gap: 0.5rem 1rem }
.game hgroup { display: block; flex: 0 1 auto; min-width: 6rem }
.name { display: flex; align-items: center; gap: 0.6rem }
.game h1 { margin: 0; color: var(--line); font: 600 0.72rem/1.4 var(--font-sans); letter-spacing: 0.2em; text-transform: uppercase; white-space: nowrap }
.game hgroup h2 { margin: 0; font: 400 1.7rem/1.15 var(--font-heading); white-space: nowrap; overflow: hidden; text-overflow: ellipsis }
.advice { flex: 1; margin: 0; padding-inline-start: 1rem; border-inline-start: 1px solid #2a3136; color: var(--faint); font: italic 1.02rem/1.25 var(--font-heading) }

/* A notice has a row of its own, so that it covers nothing. */
.game > header:has(.notices) { flex-wrap: wrap }
.notices { flex-basis: 100%; color: var(--alarm); font-size: 0.85rem; line-height: 1.25 }
.notices button { height: 1.6rem; min-height: 0; padding: 0 0.5rem; font-size: 0.8rem }
.notices > * { display: flex; align-items: center; justify-content: center; gap: 0.6rem; margin: 0 }

.caves { display: flex; gap: 0.35rem }

.caves button {
  display: grid;
  place-items: center;
  width: 2rem;
  height: 2rem;
  min-height: 0;
  padding: 0;
  border: 1px solid #394248;
  border-radius: 50%;
  color: var(--faint);
  font-size: 0.85rem;
}

.caves .standing-out { border: 2px solid var(--line); color: var(--line) }
.caves .standing-at_par { border-color: var(--line); background: var(--line); color: var(--night); font-weight: 700 }
.caves [aria-current="true"] { box-shadow: 0 0 0 2px var(--night), 0 0 0 3.5px var(--chalk) }

/* The map */

.frame { container-type: size; display: grid; place-items: center }

.stage {
  position: relative;
  width: min(100cqw, 100cqh * 16 / 9);
  aspect-ratio: 16 / 9;
  overflow: clip;
  border-radius: 0.8rem;
  user-select: none;
  -webkit-user-select: none;
}

.stage canvas { position: absolute; inset: 0; width: 100%; height: 100%; touch-action: none }

.pin {
  position: absolute;
  left: var(--east);
  top: var(--south);
  display: grid;
  place-content: center;
  width: 0;
  height: 0;
}

/* Where the space is upright, the map is turned on its side, as it is in camera.stet. */
@container (orientation: portrait) {
  .stage { width: min(100cqw, 100cqh * 9 / 16); aspect-ratio: 9 / 16 }
  .pin { left: calc(100% - var(--south)); top: var(--east) }
}

.place {
  translate: 0 max(1.5rem, 3.4cqw);
  padding: 0.05rem 0.5rem;
  border-radius: 1rem;
  background: rgb(7 9 11 / 0.62);
  font: italic 0.85rem var(--font-heading);
  pointer-events: none;
}

.sign { width: max-content; max-width: 27cqw; translate: none; border-radius: 0.6rem; font-size: 0.95rem; line-height: 1.25; text-align: center }
.over-knob { translate: 0 calc(-0.35rem - max(1.05rem, 1.7cqmax)); font-size: clamp(0.7rem, 2cqmax, 0.95rem) }
.chamber { translate: none; padding-inline: 0.15rem; background: none; font-size: clamp(0.7rem, 2cqmax, 0.85rem) }
.diving .place, .in-the-way { visibility: hidden }

.to-go { position: absolute; inset: 1rem 0 auto; margin: 0; color: var(--faint); font: italic 1.1rem var(--font-heading); text-align: center }
.to-go b { color: var(--chalk); font-size: 1.9rem; font-weight: 400; font-variant-numeric: tabular-nums }

.knob {
  width: max(2.1rem, 3.4cqmax);
  height: max(2.1rem, 3.4cqmax);
  min-height: 0;
  padding: 0;
  border-radius: 50%;
  background: none;
  box-shadow: inset 0 0 0 1px rgb(241 234 214 / 0.3);
  cursor: pointer;
  touch-action: none;
  transition: box-shadow 0.15s;
}

.stage:has(.knob:hover) .nearest, .knob[aria-pressed="true"] { box-shadow: inset 0 0 0 2px var(--line) }

.result {
  position: absolute;
  inset: auto 0 1rem;
  display: flex;
  flex-wrap: wrap;
  align-items: center;
  justify-content: center;
  gap: 0.6rem 2rem;
  box-sizing: border-box;
  width: fit-content;
  max-width: calc(100% - 1.5rem);
  margin-inline: auto;
  padding: 0.8rem 1.3rem;
  border: 1px solid rgb(255 211 77 / 0.45);
  border-radius: 0.8rem;
  background: rgb(7 9 11 / 0.86);
  animation: rise 0.5s ease-out;
}

.result h3 { margin: 0; color: var(--line); font: 400 1.6rem/1.2 var(--font-heading) }
.result p { margin: 0 }

@keyframes rise { from { opacity: 0; translate: 0 1rem } }

/* The bar under the map has room for the longest status, so that the map never jumps. In a font that
   needs more, it grows. */

.game > footer { display: flex; align-items: center; gap: 0.3rem 1.5rem; min-height: 3.2rem }
.game > footer > [role="status"] { flex: 1; margin: 0; font-size: 1rem; line-height: 1.3 }
.buttons { display: flex; gap: 0.4rem }

.ties { display: grid; gap: 0.2rem; min-width: 7.5rem; color: var(--faint); font-size: 0.8rem; white-space: nowrap }
.ties > div { display: flex; align-items: center; gap: 0.6rem }
.loops { display: flex; gap: 0.3rem }
.loops span { box-sizing: border-box; width: 1.15rem; height: 1.15rem; border: 0.25rem solid var(--line); border-radius: 50% }
.loops .spent { border: 1px dashed var(--faint) }
.buttons .main { min-width: 7.5rem }

/* My caves */

.my-caves { flex-direction: column; gap: 0; padding: 0 0.3rem; font-size: 0.68rem; line-height: 1.2 }
.my-caves[aria-current="true"] { color: var(--line) }
.my-caves svg { width: 1rem; height: 1rem }
.sheet { width: min(30rem, 100vw - 2rem); font: 400 var(--font-size) / 1.5 var(--font-sans) }
.sheet h2 { font: 400 1.7rem var(--font-heading); outline: none }
.sheet > footer { display: flex; align-items: center; justify-content: end; gap: 0.5rem; margin-top: 1rem }
.entries { margin: 0.8rem 0; outline: none }
.entries li { display: flex; align-items: center; gap: 0.6rem }
.entries .open { display: grid; flex: 1; justify-content: stretch; gap: 0; min-width: 0; text-align: start }
.entries b { overflow: hidden; font: 400 1.15rem var(--font-heading); text-overflow: ellipsis; white-space: nowrap }
.entries [aria-current="true"] b { color: var(--line) }
.entries small { color: var(--faint) }
.done { flex: none; padding: 0 0.5rem; border: 1px solid var(--line); border-radius: 1rem; color: var(--line); font-size: 0.75rem; font-weight: 700 }
.done.at-par { background: var(--line); color: var(--night) }

/* Making a cave */

.own { display: flex; align-items: center; gap: 0.4rem; min-width: min(17rem, 100%) }
.own > p { flex: 1; max-width: max-content; max-height: 2.5em; min-width: 0; margin: 0 0.4rem 0 0; overflow: hidden }
.own > button { flex: none; font-family: var(--font-sans); font-style: normal }

.editing > header { flex-wrap: wrap }
.editing hgroup { flex: 1 }
.editing canvas { cursor: crosshair }
.rename { width: 22rem; min-width: 0; height: 1.15em; min-height: 0; padding: 0 0.3rem; font: 400 1.7rem/1 var(--font-heading) }
.toolbar { order: 2; display: flex; flex-basis: 100%; flex-wrap: wrap; justify-content: center; gap: 0.3rem 1rem }
.toolbar select { width: auto }
.toolbar [aria-pressed="true"]:enabled { color: var(--line); box-shadow: inset 0 0 0 1px var(--line) }
.swatch { flex: none; width: 1.1rem; height: 1.1rem; border-radius: 0.25rem; background: var(--swatch) }

.knob.remove { box-shadow: inset 0 0 0 1px var(--chalk) }
.stage:has(.knob:hover) .remove.nearest { box-shadow: inset 0 0 0 2px var(--alarm) }

.fault {
  width: max(2.8rem, 5cqmax);
  aspect-ratio: 1;
  border: 3px solid var(--alarm);
  border-radius: 50%;
  box-shadow: 0 0 0 2px var(--night), 0 0 1.2rem var(--alarm), inset 0 0 0.8rem var(--alarm);
  pointer-events: none;
}

/* How to play */

.tools { display: flex }
.tools [aria-pressed="true"]:not(:hover) { background: none }
.help { width: min(34rem, 100vw - 2rem) }
.help h2 { font: 400 1.7rem var(--font-heading); outline: none }
.help ol { display: grid; gap: 0.4rem; padding-inline-start: 1.3rem }
.help b { color: var(--line) }
.help footer { display: flex; align-items: center; justify-content: space-between; gap: 1rem }
.help small { flex: 1; color: var(--faint) }

.legend { display: grid; grid-template-columns: repeat(auto-fit, minmax(14rem, 1fr)); gap: 0.5rem; margin: 1.2rem 0; padding: 0 }
.legend li { display: flex; align-items: center; gap: 0.6rem; margin: 0 }
.legend li::before { content: ""; flex: none; width: 1.6rem; height: 1.6rem; border-radius: 0.35rem; background: var(--swatch) }
.legend .water, .swatch.water { --swatch: #0d5d73 }
.legend .rock, .swatch.rock { --swatch: radial-gradient(#2f3335 55%, #8d8574 62%) }
.legend .slot, .swatch.slot { --swatch: repeating-linear-gradient(-45deg, #43201a 0 5px, #7a3626 5px 7px) }
.legend .fringe { --swatch: #7d7050 }

/* Small screens */

@media (width < 62rem) or (height < 30rem) {
  .game > header { flex-wrap: wrap }
  .game hgroup { flex: 1 }
  .notices ~ p.advice { display: none }
  .advice { order: 1; flex-basis: 100%; padding: 0; border: 0; font-size: 0.95rem }
}

/* There's no room for the status between the ties and the buttons, so it has a row of its own. */
@media (width < 34rem) or ((width < 62rem) and (height >= 30rem)) {
  .game > footer { flex-wrap: wrap; justify-content: space-between; gap: 0.2rem 0 }
  .game > footer > [role="status"] { order: -1; flex-basis: 100%; min-height: 2.6em; font-size: 0.9rem }
}

@media (width < 34rem) or ((width < 44rem) and (height >= 30rem)) {
  .game { gap: 0.4rem; padding: 0.5rem 0.7rem }
  .game > header { gap: 0.4rem }
  .game hgroup h2 { font-size: 1.35rem }
  .caves { order: 1; flex-basis: 100%; justify-content: space-between; gap: 0 }
  .advice { height: 2.5em }
  .buttons .main { min-width: 6.5rem }
  .rename { font-size: 1.35rem }
  .toolbar { justify-content: space-between; column-gap: 0 }
  .toolbar [aria-label="Tool"] { flex-basis: 100% }
  .toolbar .tool { flex: auto; flex-direction: column; gap: 0; height: auto; padding: 0.15rem 0; font-size: 0.7rem }
  .buttons .ghost span { position: absolute; clip-path: inset(50%) }
}

/* On a phone that's held sideways, the bars stand beside the map. */
@media (height < 30rem) and (width >= 34rem) {
  .game { grid-template: auto 1fr / 13.5rem minmax(0, 1fr); min-height: 0; padding: 0.5rem }
  .frame { grid-area: 1 / 2 / 3 }
  .game > header { gap: 0.4rem 0 }
  .game h1 { letter-spacing: 0.04em; font-size: 0.6rem }
  .game hgroup h2 { font-size: 1rem }
  .caves { order: 1; gap: 0.2rem }
  .caves button { width: 1.5rem; height: 1.5rem }
  .advice { font-size: 0.85rem }
  .game > footer { flex-direction: column; align-items: stretch }
  .game > footer > [role="status"] { font-size: 0.85rem }
  .buttons .main { flex: 1; min-width: 0 }
  .rename { font-size: 1rem }
  .own { flex-wrap: wrap; row-gap: 0.2rem }
  .own > p { flex-basis: 100%; max-width: none; margin: 0 }
  .toolbar { justify-content: space-between; column-gap: 0 }
  .toolbar [aria-label="Tool"] { flex-basis: 100% }
  .toolbar button { flex: auto; padding-inline: 0.4rem }
  .tools button { width: 1.8rem; min-width: 0; padding: 0 }
  .buttons .ghost span, .my-caves span, .tool span { position: absolute; clip-path: inset(50%) }
}
