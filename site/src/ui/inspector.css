.inspector {
  background: color-mix(in oklab, var(--tone, gray) 7%, var(--card));
  box-shadow: inset 0 3px var(--tone, var(--gap-edge));
}

header { display: flex; align-items: start; justify-content: space-between; gap: 8px; }
h2 { margin: 0; font-size: 1.1rem; overflow-wrap: anywhere; }
h3 { margin: 14px 0 4px; font-size: 0.85rem; }

dl {
  display: grid;
  gap: 3px;
  margin: 10px 0 0;
  font-size: 0.85rem;
  font-variant-numeric: tabular-nums;
}
dl div { display: grid; grid-template-columns: 4.75rem 1fr; }
dt { color: var(--muted-foreground); font-weight: 400; }
dd { margin: 0; }

.buttons { display: flex; flex-wrap: wrap; gap: 4px; margin-top: 12px; }
.buttons:empty { display: none; }

.break { margin: 0; padding: 0; font-size: 0.8rem; font-variant-numeric: tabular-nums; }
.break li { display: grid; grid-template-columns: 4.75rem 1fr auto; margin: 0; }
.break time { color: var(--muted-foreground); }
