/* Every height is a number of minutes times --minute, which is the scale. */
.hours span {
  display: block;
  height: calc(60 * var(--minute));
  padding: 1px 4px 0 0;
  border-top: 1px solid var(--border);
  color: var(--muted-foreground);
  font-size: 0.7rem;
  font-variant-numeric: tabular-nums;
  text-align: right;
}

.column { position: relative; height: calc(var(--minutes) * var(--minute)); }

.block {
  position: absolute;
  inset: calc(var(--top) * var(--minute)) 0 auto;
  height: calc(var(--minutes) * var(--minute) - 1px);
  min-height: 3px;
  border-left: 3px solid var(--tone);
  border-radius: 4px;
  background: color-mix(in oklab, var(--tone) 15%, var(--background));
  color: var(--foreground);
  font-size: 0.72rem;
  line-height: 1.2;
}

.premiere { background: color-mix(in oklab, var(--tone) 32%, var(--background)); }
.news { background: var(--news); color: white; }
.live { background: var(--live); color: white; }
.feed { background: var(--muted); color: var(--muted-foreground); }
.gap {
  border: 1px dashed var(--gap-edge);
  background: var(--hatching);
  color: var(--muted-foreground);
}

.face {
  position: absolute;
  inset: 0;
  display: flex;
  flex-direction: column;
  padding: 2px 5px;
  overflow: clip;
}
.face b {
  overflow: hidden;
  font-weight: 600;
  text-overflow: ellipsis;
  white-space: nowrap;
  flex: none;
}
.face small {
  display: flex;
  align-items: center;
  gap: 4px;
  font-size: 0.68rem;
  color: inherit;
  opacity: 0.85;
  font-variant-numeric: tabular-nums;
}
.tag { font-size: 0.58rem; font-style: normal; font-weight: 700; letter-spacing: 0.06em; }

.many-lines b { white-space: normal; }
.one-line .face {
  flex-direction: row;
  align-items: center;
  justify-content: space-between;
  gap: 4px;
  padding-block: 0;
}
.one-line b { flex: 0 1 auto; }
.one-line:not(.gap) small, .no-line .face { display: none; }

/* A gap that's too short for its words has to catch the eye by its color. */
.gap.no-line { z-index: 2; border: 0; border-radius: 1px; background: var(--hazard); }

.pinned {
  box-shadow: inset 0 0 0 1.5px var(--tone);
  background: color-mix(in oklab, var(--tone) 45%, var(--background));
}

/* It's drawn taller than it is long, so it has to lie over the block that follows. */
.trailer { --tone: var(--trailer); z-index: 3; min-height: 5px; }

.pin {
  display: inline;
  width: 10px;
  height: 10px;
  margin-right: 2px;
  fill: currentColor;
  vertical-align: -1px;
}

/* A showing in its regular slot has a solid edge on the right too, however short it is. */
.regular .face { right: 12px; }
.mark {
  position: absolute;
  inset: 0 0 0 auto;
  display: flex;
  align-items: center;
  justify-content: center;
  width: 14px;
  overflow: clip;
  border-radius: 0 4px 4px 0;
  background: var(--tone);
  color: var(--background);
}
.mark :global(svg) { width: 10px; height: 10px; }

/* New programs drop into place from the morning down. */
@media (prefers-reduced-motion: no-preference) {
  .premiere, .rerun { animation: arrive 0.3s calc(var(--top) * 0.35ms) backwards; }
}
@keyframes arrive { from { opacity: 0; translate: 0 -6px; } }
