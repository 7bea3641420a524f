h2 { display: flex; align-items: center; gap: 6px; margin: 0 0 10px; font-size: 1rem; }

.shares { display: flex; height: 12px; overflow: hidden; border-radius: 6px; }
.shares i { transition: flex-grow 0.6s; }
.fixed { background: var(--news); }
.programs { background: var(--primary); }
.trailers { background: var(--trailer); }
.gaps { background: var(--gap-edge); }

dl { display: grid; gap: 3px; margin: 10px 0 0; font-size: 0.85rem; }
dl div { display: flex; justify-content: space-between; }
dt { display: flex; align-items: center; gap: 8px; color: inherit; font-weight: 400; }
dt i { width: 9px; height: 9px; border-radius: 50%; }
dd { margin: 0; font-variant-numeric: tabular-nums; }
.total { margin-top: 2px; padding-top: 4px; border-top: 1px solid var(--border); }
.total * { font-weight: 600; }

.target {
  display: grid;
  grid-template-columns: 1fr auto;
  align-items: center;
  gap: 4px 8px;
  font-size: 0.9rem;
}
.target + .target { margin-top: 14px; }
.target label {
  display: flex;
  align-items: center;
  justify-self: end;
  gap: 6px;
  color: var(--muted-foreground);
  font-size: 0.8rem;
  font-weight: 400;
}
.target input { width: 3.75rem; height: 1.75rem; min-height: 0; padding: 0 6px; text-align: right; }
.verdict { display: flex; align-items: center; justify-self: end; gap: 3px; }

.meter {
  position: relative;
  grid-column: 1 / -1;
  height: 8px;
  border-radius: 4px;
  background: var(--muted);
}
.meter i {
  display: block;
  height: 100%;
  border-radius: 4px;
  background: var(--tone);
  transition: width 0.6s;
}
.meter::after {
  content: "";
  position: absolute;
  inset: -3px auto -3px 80%;
  width: 2px;
  background: var(--foreground);
}

.gap-list { display: grid; gap: 2px; margin: 10px 0 0; padding-left: 1.1rem; font-size: 0.85rem; }

.regulars p { margin: 0; font-size: 0.85rem; }
.missed {
  display: grid;
  gap: 8px;
  max-height: 16rem;
  margin: 10px 0 0;
  padding: 0;
  overflow-y: auto;
  font-size: 0.8rem;
}
.missed li { display: grid; margin: 0; padding-left: 8px; border-left: 3px solid var(--live); }
