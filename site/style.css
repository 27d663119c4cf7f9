@import "stet/look";

@palette { color: #1d4e63; gray: warm; buttons: ink }

:root {
  --font-size: 14px;
  --background: var(--card);
  --land: light-dark(#f6f2e9, #171b1f);
  --park: light-dark(#e4ebd5, #1a2620);
  --water: light-dark(#cfe3ea, #122c3a);
  --water-ink: light-dark(#5a8494, #5388a0);
  --inferred: light-dark(#1d4e63, #8cc7de);
  --unknown: light-dark(#8d8474, #9d978a);
  --unknown-soft: light-dark(#ece7dc, #33322f);
  --hatching: repeating-linear-gradient(135deg, var(--unknown) 0 1.5px, var(--unknown-soft) 1.5px 4px);
  --ending: light-dark(#f5b800, #ffcf3d);
  --bus-yellow: #ffcf3d;
  --on-line: light-dark(#fff, #14171a);
}

.line-crosstown { --line: light-dark(#d23b31, #ff7a6e) }
.line-ferry { --line: light-dark(#1f6bc9, #66abff) }
.line-market { --line: light-dark(#27853f, #5fcb7c) }
.line-campus { --line: light-dark(#c26a00, #ffb040) }
.line-northern { --line: light-dark(#7c4cc4, #b896f7) }
.line-docks { --line: light-dark(#08808a, #3ecbd3) }
.line-eastside { --line: light-dark(#c7398b, #f782c3) }

.line-badge {
  display: inline-grid;
  flex: none;
  place-items: center;
  width: 20px;
  height: 20px;
  border-radius: 50%;
  background: var(--line);
  color: var(--on-line);
  font-size: 12px;
  font-weight: 700;
  line-height: 1;
}

/* Wherever they appear, inferred rides are solid and unknown ones are hatched. */
.inferred { background: var(--inferred) }
.unknown { background: var(--hatching) }
.swatch { display: inline-block; width: 10px; height: 10px; margin-right: 5px; border-radius: 2px; vertical-align: -1px }

h3 { margin: 0; font-size: 0.9375rem; line-height: 1.3 }
h3 small { margin-left: 4px; color: var(--muted-foreground); font-size: 0.8125rem; font-weight: 400 }
.note { margin: 0; color: var(--muted-foreground); font-size: 0.8125rem; line-height: 1.4 }

/* A notice can quote a cell that has no spaces in it. */
.toast { overflow-wrap: anywhere }

.crowding-seated { --crowding: var(--secondary); --on-crowding: var(--muted-foreground) }
.crowding-standing { --crowding: light-dark(#ffd9a0, #6b4310); --on-crowding: light-dark(#5c3400, #ffe2b5) }
.crowding-packed { --crowding: light-dark(#43122b, #ffe3ee); --on-crowding: light-dark(#fff, #43122b) }
