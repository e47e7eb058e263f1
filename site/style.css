@import "stet/look";

@palette { color: #2a4fb0; gray: warm }

:root {
  --font-heading: "Iowan Old Style", "Palatino Linotype", Palatino, Georgia, "Liberation Serif", serif;
  --ink: #1f2747;
  --paper: #fffdf7;
  --desk: #f3ecdd;
  --route: #2a4fb0;
  --rope: #a86200;
  --fits: #1d6b3a;
  --slide: #c22f45;
}

/* Each grade is climbed at a different hour. */
.grade-hill {
  --sky-top: #8cc4e6; --sky-low: #f6f0d5; --sun: #fff6cf; --mist: #d5e4f0;
  --far: #a9c8d4; --near: #84b1ad; --snow: #f4f7ec; --rock: #6f9e73; --turf: #4c7f5c; --pines: #27503f;
}

.grade-fell {
  --sky-top: #a9b9e3; --sky-low: #ffe2c2; --sun: #fff3d6; --mist: #e0dcec;
  --far: #c8b9cf; --near: #a596b4; --snow: #fdf7f2; --rock: #95798c; --turf: #6d7450; --pines: #353f33;
}

.grade-alp {
  --sky-top: #74a9e8; --sky-low: #e2f1fb; --sun: #fff; --mist: #cfdcf0;
  --far: #a9c3e4; --near: #7f9fcb; --snow: #fbfdff; --rock: #6c7ea6; --turf: #3f6a66; --pines: #1c3b42;
}

.grade-giant {
  --sky-top: #b3a0dc; --sky-low: #ffb48c; --sun: #ffe9bd; --mist: #ecd3df;
  --far: #cf93a8; --near: #97709d; --snow: #ffeee8; --rock: #6b5c8e; --turf: #413a66; --pines: #211f42;
}

.page { display: grid; grid-template: auto minmax(0, 1fr) / minmax(0, 1fr); height: 100dvh; background: var(--desk); color: var(--ink) }
.game { display: grid; grid-template: minmax(0, 1fr) / minmax(0, 1fr) 26rem; min-height: 0 }
h2 { font: 700 1.25rem var(--font-heading) }
.desk h2 { margin-block: 0 }

.stage {
  position: relative;
  display: grid;
  grid-template: minmax(0, 1fr) auto / minmax(0, 1fr);
  overflow: hidden;
  background: linear-gradient(var(--sky-top), var(--sky-low) 72%);
}

.desk { display: grid; gap: 1.1rem; align-content: start; padding: 1rem 1.25rem; overflow: hidden auto }

.waiting h2 { font-size: 2rem }

/* The signpost stands in the sky, on either side of the peak. */
.signpost {
  position: absolute;
  inset: 1rem 1.25rem auto;
  display: flex;
  justify-content: space-between;
  align-items: start;
  gap: 1rem;
  pointer-events: none;
}

.signpost hgroup { max-width: 42% }
.signpost h1 { font-size: clamp(1.4rem, 2.5vw, 2.3rem); line-height: 1.1; margin-bottom: 0.25rem }
.signpost p { margin: 0; color: inherit }

.facts { display: flex; gap: 0.5rem; margin: 0 }
.facts div { padding: 0.4rem 0.8rem; border-radius: var(--radius); background: #fffdf7cc; text-align: center }
.facts dt { color: inherit; font-size: 0.75rem; white-space: nowrap }
.facts dd { margin: 0; font: 700 1.4rem var(--font-heading); white-space: nowrap }

@media (max-width: 56rem) {
  .page { height: auto; min-height: 100dvh }
  .game { display: block }
  .desk { padding: 0.75rem; overflow: clip }
  .stage { display: block; overflow: clip }
  .stage > svg.picture { height: auto; max-height: 75dvh }
  .signpost { position: static; display: grid; grid-template-columns: 1fr auto; gap: 0 0.5rem; align-items: center; padding: 0.5rem 0.75rem 0 }
  .signpost hgroup { display: contents }
  .signpost p { grid-column: 1 / -1; margin: 0; font-size: 0.85rem }
  .facts { grid-area: 1 / 2 }
  .facts div { padding: 0.25rem 0.5rem }
  .facts dd { font-size: 1.1rem }
}
