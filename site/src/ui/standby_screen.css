.workbench {
  display: grid;
  grid-template-columns: 16.5rem minmax(0, 1fr);
  align-items: start;
  gap: 28px;
}
.choices { display: grid; gap: 8px; }
.choices > label { margin: 10px 0 6px; font-weight: 400; }

.games { display: grid; gap: 6px; margin: 0; padding: 0; list-style: none; }
.games li {
  margin: 0;
  border: 1px solid var(--border);
  border-radius: var(--radius);
  background: var(--card);
}
.games li.chosen { border-color: var(--live); box-shadow: inset 4px 0 var(--live); }
.games .plain {
  display: grid;
  justify-content: start;
  gap: 0;
  width: 100%;
  height: auto;
  padding: 8px 14px;
  background: none;
  text-align: left;
}
.games small { color: var(--muted-foreground); }
.kept { display: flex; flex-wrap: wrap; gap: 4px; padding: 0 14px 10px; }
.late { margin: 0; padding: 0 14px 10px; font-size: 0.85rem; }

@media (max-width: 700px) {
  .workbench { grid-template-columns: minmax(0, 1fr); }
}
