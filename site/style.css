@import "stet/look";

@palette { color: #3b4fc4; gray: cool }

:root {
  --radius: 10px;
  --mono: ui-monospace, "SF Mono", Menlo, Consolas, "Liberation Mono", monospace;
  --night: #171c3f;
  --desk: light-dark(#f4f5fa, #0e1018);
  --exact: light-dark(#13784a, #5fd39b);
  --drift: light-dark(#935a00, #f0b859);
  --lost: light-dark(#c0263c, #ff8b98);
  --gained: light-dark(#b45309, #fbbf24);
}

html,
body {
  background: var(--desk);
}

/* Each server has a color, which its jobs carry wherever they're shown. */
.hue-of-1 { --hue: light-dark(#6d4fd6, #ab97ff); }
.hue-of-2 { --hue: light-dark(#0b8794, #4fd0dc); }
.hue-of-3 { --hue: light-dark(#c23d8a, #f58cc6); }
.hue-of-4 { --hue: light-dark(#2470d6, #7db4ff); }
.hue-of-5 { --hue: light-dark(#6b8012, #bcd45a); }
.hue-of-6 { --hue: light-dark(#8f6242, #d6ab8a); }

:is(h2, h3, p) {
  margin: 0;
}

code {
  padding: 0;
  background: none;
  font-family: var(--mono);
}

.verdict-exact { --tone: var(--exact); }
.verdict-exact_this_year { --tone: var(--drift); }
.verdict-inexact { --tone: var(--lost); }

.lost { color: var(--lost); white-space: nowrap; }
.gained { color: var(--gained); white-space: nowrap; }

.runs {
  --row-background: transparent;
  --background: transparent;
  font-size: 0.85rem;
  font-variant-numeric: tabular-nums;
}

.runs :is(th, td) {
  height: auto;
  padding-block: 0.35rem;
  white-space: normal;
}
