.chooser { width: 34rem; }
.chooser :global([role="listbox"]) {
  grid-auto-rows: max-content;
  height: min(20rem, 38dvh);
  max-height: none;
  overflow-y: auto;
}
.chooser :global([role="option"]) { min-height: 3.1rem; }
.chooser :global([role="combobox"]) { width: 100%; }
.chooser footer { align-items: center; justify-content: space-between; }

.choice {
  display: grid;
  grid-template-columns: 1fr auto;
  width: 100%;
  font-variant-numeric: tabular-nums;
}
.choice b { font-weight: 550; }
.choice small { grid-column: 1 / -1; color: var(--muted-foreground); }
