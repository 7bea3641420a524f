.segmented { justify-self: start; }

.order { font-variant-numeric: tabular-nums; }
.order :global(td) { height: auto; padding-block: 5px; }
[data-kind] { font-weight: 600; }

.order :global(tr:has([data-kind="Trailer"]) td) {
  padding-block: 2px;
  color: var(--muted-foreground);
  font-size: 0.8rem;
}
[data-kind="Trailer"] { padding-left: 1rem; font-weight: 400; }
.order :global(tr:has([data-kind="News"], [data-kind="Live"], [data-kind="Feed"])) {
  --row-background: var(--muted);
}
.order :global(tr:has([data-kind="Gap"])) {
  --row-background: color-mix(in oklab, var(--destructive) 14%, var(--background));
}
