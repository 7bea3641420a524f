.landing {
  position: absolute;
  inset-inline: 0;
  z-index: 3;
  display: grid;
  align-content: start;
  padding: 2px 5px;
  border: 2px solid var(--primary);
  border-radius: 4px;
  background: var(--card);
  box-shadow: 0 4px 14px rgb(0 0 0 / 0.3);
  font-size: 0.72rem;
  line-height: 1.2;
  pointer-events: none;
}
.refused { border-color: var(--destructive); }
.refused small { color: var(--destructive); font-size: 0.7rem; }
