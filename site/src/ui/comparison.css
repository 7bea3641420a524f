.comparison { display: flex; flex-wrap: wrap; align-items: start; gap: 28px; }
h3 { height: 1.4rem; margin: 0 0 6px; font-size: 0.95rem; }

.columns-of-time {
  display: grid;
  flex: 3 1 20rem;
  grid-template-columns: 2.75rem repeat(2, minmax(0, 1fr));
  gap: 8px;
}
.account { flex: 2 1 17rem; }
.account .alert { margin: 0 0 8px; }

.changes { display: grid; gap: 10px; margin: 14px 0 24px; padding: 0; }
.changes li {
  display: grid;
  grid-template-columns: 4.5rem 1fr;
  align-items: center;
  gap: 0 10px;
  margin: 0;
}
.changes b { font-weight: 550; }
.changes small {
  grid-column: 2;
  color: var(--muted-foreground);
  font-variant-numeric: tabular-nums;
}

.badge { justify-content: center; }
.verb-longer { background: var(--live); color: white; }
.verb-dropped { background: color-mix(in oklab, var(--destructive) 18%, var(--background)); }
.verb-added { background: color-mix(in oklab, #12935c 20%, var(--background)); }
