@import "stet/look";

@palette { color: #0b6e8a; gray: cool }

:root {
  --radius: 8px;
  --news: light-dark(#243447, #5a6069);
  --live: light-dark(#b3202c, #a3242f);
  --trailer: light-dark(#e0568f, #f07bab);
  --gap-edge: light-dark(#b4bec8, #55616e);
  --hazard: repeating-linear-gradient(135deg, #ffc400 0 5px, #222 5px 10px);
  --hatching: repeating-linear-gradient(
    135deg,
    light-dark(#ffffff, #14181d) 0 6px,
    light-dark(#eef1f5, #1e242b) 6px 12px
  );
}

/* A language has one color, wherever it appears. */
[data-language="finnish"] { --tone: light-dark(#2f6fd6, #6aa2ff); }
[data-language="swedish"] { --tone: light-dark(#d98400, #f2b233); }
[data-language="sami"] { --tone: light-dark(#12935c, #3ecf8e); }
[data-language="other"] { --tone: light-dark(#8a6bb8, #a992d4); }

body { margin: 0; }

.app { display: grid; grid-template: auto minmax(0, 1fr) / minmax(0, 1fr); height: 100dvh; }

.top {
  display: flex;
  align-items: center;
  gap: 8px 24px;
  padding: 0 16px;
  min-height: 3.25rem;
  border-bottom: 1px solid var(--border);
}
.top h1 {
  display: flex;
  align-items: center;
  gap: 10px;
  margin: 0;
  font-size: 1rem;
  white-space: nowrap;
}

/* The logo is a test card's color bars. */
.bars {
  width: 30px;
  height: 22px;
  border-radius: 5px;
  background: linear-gradient(90deg, #f2b233 20%, #3ecf8e 0 40%, #2f6fd6 0 60%, #8a6bb8 0 80%, #d4313f 0);
}

.top [role="tablist"] { align-self: stretch; margin: 0; border: 0; box-shadow: none; }
.top [role="tab"] { height: auto; }
.tools { display: flex; align-items: center; gap: 2px; margin-left: auto; }

main { display: flex; flex-direction: column; min-height: 0; }
main > [role="tabpanel"] { flex: 1; min-height: 0; margin: 0; padding: 0; overflow: auto; }
main > .alert { margin: 10px 16px; }

.losses { display: flex; align-items: start; gap: 8px; }
.losses > div { flex: 1; }
.losses p { margin: 0; }
.losses ul {
  max-height: 4.6rem;
  margin: 4px 0 0;
  padding-left: 1.2rem;
  overflow-y: auto;
  font-size: 0.85rem;
}

/* Short fields stand side by side. */
.fields {
  display: grid;
  grid-template-columns: repeat(auto-fit, minmax(8rem, 1fr));
  align-items: start;
  gap: 12px;
}

.wide-form { width: 36rem; }
footer .apart { margin-right: auto; }

/* A screen that's read from top to bottom. */
.sheet {
  display: grid;
  grid-template-columns: minmax(0, 1fr);
  gap: 16px;
  max-width: 78rem;
  margin: 0 auto;
  padding: 24px;
}
.sheet > header { display: flex; flex-wrap: wrap; align-items: center; gap: 8px; }
.sheet hgroup { flex: 1 1 18rem; }
.sheet hgroup h2 { margin: 0; font-size: 1.35rem; }
.sheet hgroup p { margin: 2px 0 0; color: var(--muted-foreground); }

/* On a narrow screen the tabs get a row of their own. */
@media (max-width: 1140px) {
  .top { flex-wrap: wrap; gap: 0 8px; padding-top: 6px; }
  .top [role="tablist"] { order: 1; width: 100%; min-height: 2.5rem; overflow-x: auto; }
}

@media (max-width: 600px) {
  .top h1 { gap: 0; font-size: 0; }
  .top [role="tablist"] { flex-wrap: wrap; gap: 0 24px; }
  .top [role="tab"] { min-height: 2.25rem; font-size: 0.85rem; }
  .sheet { padding: 16px; }
  .losses { flex-wrap: wrap; }
  .losses > div { flex-basis: 100%; }
}

@media print {
  .app, main { display: block; height: auto; }
  .top, .no-print { display: none; }
}
