.week-screen {
  display: grid;
  grid-template: auto minmax(0, 1fr) / minmax(0, 1fr) 20rem;
  height: 100%;
}

.toolbar {
  display: flex;
  flex-wrap: wrap;
  align-items: center;
  gap: 8px;
  padding: 12px 12px 4px 16px;
}
.toolbar .end { margin-left: auto; }

.aired-until, .clock-change { display: block; margin: 8px 12px 4px 16px; }
.clock-change p { margin: 0; }
.clock-change ul { max-height: 6rem; margin: 4px 0 0; padding-left: 1.2rem; overflow-y: auto; }

aside {
  grid-area: 1 / 2 / 3;
  overflow-y: auto;
  border-left: 1px solid var(--border);
  background: var(--card);
}
aside > :global(section) { padding: 16px 18px; border-bottom: 1px solid var(--border); }

.guide h2 { margin: 0 0 8px; font-size: 1rem; }
.guide ol {
  display: grid;
  gap: 6px;
  margin: 0;
  padding-left: 1.2rem;
  color: var(--muted-foreground);
  font-size: 0.85rem;
}
.guide b { color: var(--foreground); }
.guide p { margin: 10px 0 0; color: var(--muted-foreground); font-size: 0.8rem; }

/* The figures go under the grid, and the selected slot rises from the foot of the window. */
@media (max-width: 860px) {
  .week-screen { grid-template: auto 66dvh auto / minmax(0, 1fr); height: auto; }
  aside { grid-area: auto; border-top: 1px solid var(--border); border-left: 0; }
  aside > :global(.inspector) {
    position: fixed;
    inset: auto 0 0;
    z-index: 10;
    max-height: 50dvh;
    overflow-y: auto;
    filter: drop-shadow(0 -4px 12px rgb(0 0 0 / 0.2));
  }
  .toolbar { flex-wrap: nowrap; overflow-x: auto; }
  .toolbar > * { flex: none; }
}
