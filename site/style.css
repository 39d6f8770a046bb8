@import "stet/look";

@palette { color: #b8620a; gray: warm }

:root {
  --font-heading: "Iowan Old Style", "Palatino Linotype", Palatino, Georgia, "Liberation Serif", serif;
  --radius: 10px;
  --paper: light-dark(#f7f1e6, #17120d);
  --sheet: light-dark(#fffdf8, #221b14);
  --rule: light-dark(#e4d8c2, #3b3024);
  --brass: light-dark(#a9782b, #b8893d);
  --alarm: light-dark(#b3261e, #ff9c8f);
  --velvet: #2a1c11;
}

html, body { background: var(--paper) }
p, h1, h2, h3 { margin: 0 }
h1, h2, h3 { font-family: var(--font-heading); letter-spacing: 0 }

.paints { position: absolute; width: 0; height: 0 }
.stone { display: block; overflow: visible }
.count { font: 500 0.8rem var(--font-sans); color: var(--muted-foreground); margin-inline-start: 0.15rem }
