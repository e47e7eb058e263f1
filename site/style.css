@import "stet/look";

@palette { color: #2a4fb0; gray: warm }

:root {
  --font-heading: "Iowan Old Style", "Palatino Linotype", Palatino, Georgia, "Liberation Serif", serif;
  --ink: #1f2747;
  --paper: #fffdf7;
  --desk: #f3ecdd;
  --route: #2a4fb0;
  --rope: #a86200;
  --slide: #c22f45;
}

/* Each grade is climbed at a different hour. */
.grade-hill {
  --sky-top: #8cc4e6; --sky-low: #f6f0d5; --sun: #fff6cf; --mist: #d5e4f0;
  --far: #a9c8d4; --near: #84b1ad; --snow: #f4f7ec; --rock: #6f9e73; --turf: #4c7f5c; --pines: #27503f;
}

.grade-fell {
  --sky-top: #a9b9e3; --sky-low: #ffe2c2; --sun: #fff3d6; --mist: #e0dcec;
  --far: #c8b9cf; --near: #a596b4; --snow: #fdf7f2; --rock: #95798c; --turf: #6d7450; --pines: #353f33;
}

.grade-alp {
  --sky-top: #74a9e8; --sky-low: #e2f1fb; --sun: #fff; --mist: #cfdcf0;
  --far: #a9c3e4; --near: #7f9fcb; --snow: #fbfdff; --rock: #6c7ea6; --turf: #3f6a66; --pines: #1c3b42;
}

.grade-giant {
  --sky-top: #b3a0dc; --sky-low: #ffb48c; --sun: #ffe9bd; --mist: #ecd3df;
  --far: #cf93a8; --near: #97709d; --snow: #ffeee8; --rock: #6b5c8e; --turf: #413a66; --pines: #211f42;
}

.game { height: 100dvh; color: var(--ink) }

.stage {
  position: relative;
  height: 100%;
  overflow: hidden;
  background: linear-gradient(var(--sky-top), var(--sky-low) 72%);
}
