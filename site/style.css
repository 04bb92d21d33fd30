@import "stet/look";

@palette { color: #ffc860; gray: warm }

:root { --font-heading: "Iowan Old Style", Palatino, "Palatino Linotype", Georgia, serif; --cream: #fff0d8; }
html, body { margin: 0; height: 100%; overflow: hidden; background: #141a3c; }
main { color: var(--cream); }
canvas { position: fixed; inset: 0; width: 100%; height: 100%; touch-action: none; cursor: crosshair; }
canvas:focus-visible { outline-offset: -3px; }

/* A large sky takes a while to read, and the last seed's picture isn't left up meanwhile. */
.opening canvas { filter: opacity(0); transition: filter 0.15s 0.15s; }
main:not(.opening) .wait { display: none; }

/* The words let the pointer through to the picture. */
header, .tally, footer { position: fixed; margin: 0; pointer-events: none; user-select: none; }
header, .tally { top: 1.2rem; text-shadow: 0 1px 8px #141a3c; }
header { left: 1.6rem; }
h1 { margin: 0; font: italic 400 1.8rem/1.2 var(--font-heading); }
.remark, .wait { margin: 0.25rem 0 0; opacity: 0.85; }
header small { opacity: 0.55; color: inherit; }
main:has(canvas:focus-visible) .for-pointer, main:not(:has(canvas:focus-visible)) .for-keys { display: none; }

/* In an upright window, clearing_of in src/layout.stet fits the tree between the bottom of .troubles
   and the top of footer. So .troubles has to stay the lowest of the words, and keep its place even
   when it's empty. */
.troubles p { width: fit-content; margin: 0.3rem 0 0; padding: 0.1rem 0.6rem; border-radius: 0.7rem; background: #7a1f2bd8; font-size: 0.8rem; }
.notice { position: fixed; top: 5.4rem; left: 1.6rem; margin: 0; }

.tally { right: 1.6rem; display: flex; gap: 1.2rem; text-align: right; }
.tally div { display: flex; flex-direction: column-reverse; min-width: 3.6rem; }
.tally dd { margin: 0; font-size: 1.05rem; font-variant-numeric: tabular-nums; }
.tally dt { font-size: 0.75rem; font-weight: 400; color: inherit; opacity: 0.75; }

footer { inset: auto 0.6rem 0.6rem; width: fit-content; margin-inline: auto; display: flex; flex-wrap: wrap; justify-content: center; align-items: center; gap: 0.5rem; }
footer { padding: 0.45rem 0.9rem; border-radius: 1.1rem; background: #34101ac8; pointer-events: auto; }
footer label { width: 9.6rem; margin: 0; gap: 0; font-size: 0.8rem; font-weight: 400; color: inherit; }
footer .seed { display: flex; align-items: center; gap: 0.5rem; width: auto; }
.seed input { width: 5.6rem; text-align: center; }
.seed input, footer button { border: 1px solid #fff0d850; border-radius: 2rem; background: #2a0c1460; color: inherit; }
.camera { min-width: 10.6rem; }
.pause { min-width: 6.4rem; }
footer button:enabled:hover { background: #2a0c14b0; }

/* Quick taps on Back mustn't zoom the page. */
.back { touch-action: manipulation; }
.back:disabled { opacity: 0.4; }

.skies h2 { margin: 0; font: italic 400 1.5rem var(--font-heading); }
.skies .plain { flex: 1; align-self: stretch; text-align: left; }
.skies strong { margin-right: 0.5rem; }
.skies [aria-current="true"] strong { color: #ffc860; }

/* Buttons lose their icons before the controls take another row. */
@media (max-width: 79rem) {
  footer label { width: 9rem; }
  footer button { padding-inline: 0.6rem; font-size: 0.85rem; }
  footer svg { display: none; }
  .camera { min-width: 8.8rem; }
  .pause { min-width: 4.2rem; }
}

@media (max-width: 56rem) {
  header { inset: 0.9rem 0.8rem auto; text-align: center; }
  h1 { font-size: 1.45rem; }
  header small { display: none; }
  .remark, .wait { font-size: 0.8rem; }
  .tally { inset: 5.2rem 0 auto; justify-content: center; text-align: center; }
  /* This goes below .tally, since the camera takes it for the end of the words. */
  .troubles { position: fixed; inset: 7.8rem 0.8rem auto; }
  .troubles p { margin-inline: auto; }
  footer { bottom: 0.3rem; gap: 0.25rem 0.4rem; padding: 0.3rem 0.5rem; }
  footer label { width: 44%; max-width: 10.5rem; }
  .seed input, footer button { min-height: 2.1rem; padding: 0 0.6rem; }
  footer button { font-size: 0.8rem; }
  .camera { min-width: 8rem; }
  .pause { min-width: 3.8rem; }
}

/* On a narrow phone the buttons close up, to keep to three rows. */
@media (width < 24.25rem) {
  footer { column-gap: 0.25rem; padding-inline: 0.3rem; }
  footer button { padding-inline: 0.4rem; font-size: 0.75rem; }
  .camera { min-width: 7.4rem; }
  .pause { min-width: 3.3rem; }
}

/* On a phone that's held sideways, the words keep to the corners and the controls to one row. */
@media (orientation: landscape) and (width <= 74rem) and (height <= 36rem) {
  header { inset: 0.5rem 17rem auto 0.8rem; text-align: left; }
  h1 { font-size: 1.1rem; }
  header small { display: none; }
  .remark, .wait { margin: 0; font-size: 0.75rem; }
  .tally { inset: 0.5rem 0.8rem auto auto; gap: 0.6rem; text-align: right; }
  .tally div { min-width: 0; }
  .tally dd { font-size: 0.85rem; }
  .tally dt { font-size: 0.65rem; }
  .troubles { position: static; max-width: 26vw; }
  .troubles p { margin-inline: 0; font-size: 0.7rem; }
  footer { bottom: 0.3rem; max-width: calc(100% - 1.2rem); flex-wrap: nowrap; gap: 0.25rem; padding: 0.2rem 0.4rem; white-space: nowrap; }
  footer label { width: 10.5rem; min-width: 0; font-size: 0.7rem; }
  footer .seed { flex: none; }
  .seed input { width: 4.6rem; }
  .seed input, footer button { padding-inline: 0.4rem; font-size: 0.75rem; }
  footer button { flex: none; }
  .camera { min-width: 7.4rem; }
  .pause { min-width: 3.3rem; }
}

/* Where there's no room for the buttons' words, they're left to screen readers. */
@media (orientation: landscape) and (width <= 48rem) and (height <= 36rem), (width < 22rem) {
  footer button, .camera, .pause { min-width: 2rem; }
  footer svg { display: block; }
  footer button span { position: absolute; width: 1px; height: 1px; overflow: hidden; clip-path: inset(50%); }
}
