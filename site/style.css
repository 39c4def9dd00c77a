@import "stet/look";

@palette { color: #c8372d; gray: warm }

:root {
  --radius: 8px;
  --font-heading: "Avenir Next Condensed", "Roboto Condensed", "Arial Narrow", "Liberation Sans Narrow", sans-serif;
  --paper: light-dark(#f4ede0, #171412);
  --sheet: light-dark(#fffcf5, #221e1b);
  --rule: light-dark(#e0d5c1, #3a332d);
  --ink: #211c18;
  --chalk: #f6efe2;
  --form: light-dark(#c8372d, #f07a6c);
  --caution: light-dark(#8a5300, #f0b92f);
  --fitness: light-dark(#2b62ad, #7fb0f0);

  /* The colors of competition plates, which the whole page borrows. */
  --red: #c8372d;
  --blue: #2b62ad;
  --yellow: #f0b92f;
  --green: #2f7d4f;
}

html, body, .dark { background: var(--paper) }
:root:has(:modal) { overflow: hidden }

/* The season's table keeps its heading in sight, which mustn't cover the focus. */
:root:has(.season) { scroll-padding-top: 2.5rem }

h1, h2, h3, .figure {
  margin: 0;
  font-family: var(--font-heading);
  font-weight: 700;
  font-variant-numeric: tabular-nums;
}

h1, h2 { text-transform: uppercase; letter-spacing: 0.02em }
h2 { font-size: 1.45rem; line-height: 1.1 }
p { margin: 0 }

.eyebrow {
  color: var(--muted-foreground);
  font-size: 0.72rem;
  font-weight: 600;
  letter-spacing: 0.08em;
  text-transform: uppercase;
}

.panel {
  display: grid;
  gap: 0.75rem;
  align-content: start;
  min-width: 0;
  padding: 1rem;
  border: 1px solid var(--rule);
  border-radius: 12px;
  background: var(--sheet);
}

/* A kind of day has the same color in the planner and in the log. */
.day-rest { --day: var(--rule); --on-day: var(--foreground) }
.day-light { --day: var(--green); --on-day: white }
.day-solid { --day: var(--yellow); --on-day: var(--ink) }
.day-heavy { --day: var(--red); --on-day: white }
.day-massage { --day: var(--blue); --on-day: white }
.day-meet { --day: var(--foreground); --on-day: var(--sheet) }

.portrait { flex: none; width: 2.75rem; border-radius: 50%; background: light-dark(#e8dcc6, #6b6056) }
