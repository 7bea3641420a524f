.week-screen {
  display: grid;
  grid-template: auto minmax(0, 1fr) / minmax(0, 1fr) 20rem;
  height: 100%;
}

.toolbar { display: flex; flex-wrap: wrap; align-items: center; gap: 8px; padding: 12px 12px 4px 16px; }
.toolbar .end { margin-left: auto; }

aside {
  grid-area: 1 / 2 / 3;
  overflow-y: auto;
  border-left: 1px solid var(--border);
  background: var(--card);
}
aside > :global(section) { padding: 16px 18px; border-bottom: 1px solid var(--border); }

.guide h2 { margin: 0 0 8px; font-size: 1rem; }
.guide ol { display: grid; gap: 6px; margin: 0; padding-left: 1.2rem; color: var(--muted-foreground); font-size: 0.85rem; }
.guide b { color: var(--foreground); }
