.grid {
  display: grid;
  grid-template-columns: 3.25rem repeat(7, minmax(7.25rem, 1fr));
  align-items: start;
  column-gap: 4px;
  padding: 0 12px 24px 0;
  overflow: auto;
  isolation: isolate;
  scroll-padding: 3rem 0 0 3.5rem;
}

.axis { position: sticky; left: 0; z-index: 5; background: var(--background); }

.head {
  position: sticky;
  top: 0;
  z-index: 4;
  display: flex;
  align-items: center;
  gap: 4px;
  height: 2.5rem;
  margin-inline: -2px;
  padding-left: 8px;
  background: var(--background);
}
.head .name { display: grid; justify-items: start; margin-right: auto; }
.head .badge { min-height: 0; padding-block: 0; font-size: 0.7rem; line-height: 1.3; }
.head h2 { margin: 0; font-size: 0.95rem; white-space: nowrap; }
.head small { color: var(--muted-foreground); font-size: 0.8rem; font-weight: 400; }

.lane { position: relative; user-select: none; }

.cover {
  position: absolute;
  inset: 0;
  width: 100%;
  height: 100%;
  min-height: 0;
  padding: 0;
  border-radius: 4px;
  cursor: pointer;
}
.movable { cursor: grab; }
.cover:hover { background: rgb(127 127 127 / 0.14); }
.cover[aria-pressed="true"] {
  z-index: 3;
  outline: 2px solid var(--foreground);
  outline-offset: 1px;
}
