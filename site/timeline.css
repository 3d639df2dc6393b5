/* The timeline is drawn by several files, so its styles aren't tied to one of them. */
.timeline {
  --label-width: 8rem;
  margin: 0;
  border: 1px solid var(--border);
  border-radius: calc(var(--radius) + 4px);
  background: var(--card);
  font-size: 0.8rem;
  print-color-adjust: exact;
  container: timeline / inline-size;
}
.timeline-body { padding: 0.6rem 1rem 0.5rem 0; overflow: clip; user-select: none; }
.timeline figcaption {
  display: flex;
  flex-wrap: wrap;
  gap: 0.5rem 1rem;
  align-items: center;
  justify-content: space-between;
  min-height: 2.6rem;
  margin: 0;
  padding: 0.3rem 1rem;
  border-top: 1px solid var(--border);
}

.timeline .in-words { margin: 0; padding: 0 1rem 0.3rem; border: 0; }
.in-words summary { padding: 0; color: var(--muted-foreground); font-weight: 400; }
.in-words strong { color: var(--school, var(--foreground)); }
.in-words ul { margin: 0 0 0.5rem; }
.in-words li { margin: 0; }
.year-chart .in-words ul { columns: 16rem; }

.lanes { margin-top: 0.4rem; }
.lanes.counted { margin-top: 0.5rem; padding-top: 0.4rem; border-top: 1px dashed var(--border); }
.lane { display: grid; grid-template-columns: var(--label-width) 1fr; }
.lane-label {
  align-content: center;
  padding: 0 0.5rem 0 1rem;
  overflow: hidden;
  color: var(--muted-foreground);
  text-overflow: ellipsis;
  white-space: nowrap;
}
.lanes > .lane:first-child .lane-label { color: var(--school, var(--foreground)); font-weight: 700; }

.track { position: relative; height: 1.6rem; }
.track.axis { height: 2.3rem; }
.track.holidays, .track.flags { height: 1.25rem; }
.track.stays { height: 2rem; }
.track.faults { height: 1.4rem; margin-block: 0.1rem; background: linear-gradient(var(--border) 0 0) center / 100% 1px no-repeat; }
.piece { position: absolute; inset-block: 0; box-sizing: border-box; white-space: nowrap; }

.piece.month { bottom: 50%; padding-left: 0.35rem; border-left: 1px solid var(--muted-foreground); font-weight: 600; line-height: 1.1; }
.piece.tick { top: 55%; display: flex; justify-content: center; color: var(--muted-foreground); font-size: 0.68rem; }
.day-off { background: color-mix(in srgb, var(--foreground) 6%, transparent); }
.piece.holiday { display: flex; justify-content: center; color: var(--muted-foreground); font-size: 0.7rem; font-style: italic; line-height: 1.25rem; }

.piece.bar {
  inset-block: 0.2rem;
  display: flex;
  align-items: center;
  justify-content: center;
  overflow: hidden;
  border: 1px solid var(--school);
  border-radius: 4px;
  background: color-mix(in srgb, var(--school) 16%, transparent);
  font-size: 0.74rem;
  container-type: inline-size;
}
.piece.bar.part-time { border-style: dashed; }
.stays .bar { background: var(--school); color: var(--card); font-weight: 600; }
.stays .bar.part-time { background: color-mix(in srgb, var(--school) 32%, var(--card)); color: var(--foreground); }
.piece.bar.cut-start { border-left: 0; border-top-left-radius: 0; border-bottom-left-radius: 0; }
.piece.bar.cut-end { border-right: 0; border-top-right-radius: 0; border-bottom-right-radius: 0; }
/* A bar drops its dates, and then its share, rather than cut them off. Its two grips take 1.8rem. */
@container (max-width: 6.5rem) { .bar .dates { display: none; } }
@container (max-width: calc(8.4em + 1.8rem)) { .stays .bar .dates { display: none; } }
@container (max-width: calc(11.6em + 1.8rem)) { .bar.part-time .dates { display: none; } }
@container (max-width: calc(2.4em + 1.8rem)) { .bar .words { display: none; } }

.present, .absent { display: grid; place-items: center; }
.present::before, .absent::before {
  content: "";
  box-sizing: border-box;
  width: min(0.65rem, 84%);
  aspect-ratio: 1;
  border-radius: 50%;
}
.present::before { background: var(--school, var(--foreground)); }
.absent::before { border: 1px solid var(--muted-foreground); }

.excess, .gap { border-radius: 3px; }
.piece.excess, .piece.gap { inset-block: 0.2rem; }
.excess { background: repeating-linear-gradient(135deg, var(--double) 0 3px, color-mix(in srgb, var(--double) 45%, var(--card)) 3px 6px); }
.gap { background: light-dark(#f0b44c, #b97d18); box-shadow: inset 0 0 0 1px var(--neither); }

/* The line runs up through both schools' marks, to show what the date was taken from. */
.handover::before {
  content: "";
  position: absolute;
  inset: -9.9rem auto -4rem -1px;
  z-index: 1;
  border-left: 1.5px dashed var(--muted-foreground);
  pointer-events: none;
}
.handover span {
  position: absolute;
  z-index: 2;
  padding: 0 0.45rem;
  border-radius: 1rem;
  background: var(--foreground);
  color: var(--card);
  font-size: 0.72rem;
  font-weight: 700;
  translate: -50%;
}

.grip { position: absolute; inset: -0.2rem; border-radius: 6px; cursor: ew-resize; touch-action: none; }
.movable .handover span::before { content: "‹ "; }
.movable .handover span::after { content: " ›"; }
.piece.edge { inset-block: 0.2rem; }
.edge .grip { z-index: 2; width: 1.1rem; }
.first-day .grip { right: auto; }
.last-day .grip { left: auto; }
.edge .grip::before { content: ""; position: absolute; inset: 0.55rem 0.42rem; border-radius: 2px; background: var(--card); }
.timeline .hint { margin-inline-start: auto; color: var(--muted-foreground); }

.legend { display: flex; flex-wrap: wrap; gap: 0.25rem 1rem; margin: 0; padding: 0; color: var(--muted-foreground); font-size: 0.78rem; list-style: none; }
.legend li { display: flex; gap: 0.35rem; align-items: center; margin: 0; }
.legend i { width: 0.8rem; height: 0.8rem; }

.doubled .track, .in-gap .track { height: calc(var(--rows) * 1.25rem + 0.25rem); }
.doubled .track { margin-top: 0.5rem; border-bottom: 1px solid var(--muted-foreground); }
.column i { position: absolute; inset-inline: 8%; }
.column .before { opacity: 0.22; }
.doubled i { bottom: 0; border-radius: 2px 2px 0 0; background: var(--double); }
.in-gap i { top: 0; border-radius: 0 0 2px 2px; background: light-dark(#d9931c, #f0b44c); }

/* A narrow timeline still shows all of its dates, and numbers fewer of them. */
@container timeline (max-width: 54rem) { .piece.tick:not(.monday) { display: none; } }
@media (max-width: 44rem) {
  .timeline { --label-width: 5.6rem; font-size: 0.7rem; }
  .timeline-body { padding-right: 0.5rem; }
  .lane-label { padding: 0 0.2rem 0 0.5rem; }
  .piece.month { padding-left: 0.15rem; overflow: hidden; }
  .piece.tick { font-size: 0.6rem; }
  .piece.holiday { display: none; }
  .piece.bar { font-size: 0.68rem; }
}
