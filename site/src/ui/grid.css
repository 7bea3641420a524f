/* Every height is a number of minutes times --minute, which depends on the zoom. */
.grid {
  display: grid;
  grid-template-columns: 3.25rem repeat(7, minmax(8rem, 1fr));
  align-items: start;
  column-gap: 4px;
  padding: 0 12px 24px 0;
  overflow: auto;
  isolation: isolate;
  scroll-padding: 3rem 0 0 3.5rem;
}

.axis { position: sticky; left: 0; z-index: 5; background: var(--background); }

.head {
  position: sticky;
  top: 0;
  z-index: 4;
  display: flex;
  align-items: center;
  gap: 4px;
  height: 2.5rem;
  margin-inline: -2px;
  padding-left: 8px;
  background: var(--background);
}
.head h2 { margin: 0 auto 0 0; font-size: 0.95rem; white-space: nowrap; }
.head small { color: var(--muted-foreground); font-size: 0.8rem; font-weight: 400; }

.hours span {
  display: block;
  height: calc(60 * var(--minute));
  padding: 1px 4px 0 0;
  border-top: 1px solid var(--border);
  color: var(--muted-foreground);
  font-size: 0.7rem;
  font-variant-numeric: tabular-nums;
  text-align: right;
}

.column { position: relative; height: calc(var(--minutes) * var(--minute)); }

.block {
  position: absolute;
  inset: calc(var(--top) * var(--minute)) 0 auto;
  display: block;
  width: 100%;
  height: calc(var(--minutes) * var(--minute) - 1px);
  min-height: 3px;
  padding: 0;
  overflow: clip;
  border: 0;
  border-left: 3px solid var(--tone);
  border-radius: 4px;
  background: color-mix(in oklab, var(--tone) 15%, var(--background));
  color: var(--foreground);
  font-size: 0.72rem;
  line-height: 1.2;
  text-align: left;
  cursor: pointer;
}
.block:hover { filter: brightness(0.96) saturate(1.3); }
.block[aria-pressed="true"] { z-index: 3; outline: 2px solid var(--foreground); outline-offset: 1px; }

.premiere { background: color-mix(in oklab, var(--tone) 32%, var(--background)); }
.news { background: var(--news); color: white; }
.live { background: var(--live); color: white; }
.feed { background: var(--muted); color: var(--muted-foreground); }
.gap {
  z-index: 2;
  border: 1px dashed var(--gap-edge);
  background: var(--hatching);
  color: var(--muted-foreground);
}

.face {
  position: absolute;
  inset: 0;
  display: flex;
  flex-direction: column;
  padding: 2px 5px;
}
.face b { overflow: hidden; font-weight: 600; text-overflow: ellipsis; white-space: nowrap; flex: none; }
.face small { display: flex; align-items: center; gap: 4px; font-size: 0.68rem; color: inherit; opacity: 0.85; font-variant-numeric: tabular-nums; }
.tag { font-size: 0.58rem; font-style: normal; font-weight: 700; letter-spacing: 0.06em; }

.many-lines b { white-space: normal; }
.one-line .face { flex-direction: row; align-items: center; justify-content: space-between; gap: 4px; padding-block: 0; }
.one-line b { flex: 0 1 auto; }
.one-line:not(.gap) small, .no-line .face { display: none; }

.gap.no-line { border: 0; border-radius: 1px; background: var(--destructive); }

.pinned { box-shadow: inset 0 0 0 1.5px var(--tone); background: color-mix(in oklab, var(--tone) 45%, var(--background)); }
.pin { display: inline; width: 10px; height: 10px; margin-right: 2px; fill: currentColor; vertical-align: -1px; }
