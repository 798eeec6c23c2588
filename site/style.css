@import "stet/look";

@palette { color: #1f5f9e; gray: cool }

:root {
  --font-size: 14px;

  /* Each of the three kinds of problem has one color, wherever it shows. */
  --gap-color: light-dark(#cf1f2e, #ff7b82);
  --gap-wash: light-dark(#fde9ea, #451c21);
  --rest-color: light-dark(#a21caf, #ee9bf7);
  --rest-wash: light-dark(#f9e8fb, #3c1e42);
  --double-color: light-dark(#0b7285, #5fd4e8);
  --mistake-color: light-dark(#8f4d00, #f5bd62);
  --mistake-wash: light-dark(#fff1d6, #3f2e10);
  --chosen-wash: light-dark(#e1eefb, #1b3149);
  --quiet-wash: light-dark(#f4f7fa, #161c24);
}

h2, h3, p, ul, ol {
  margin: 0;
}

ul, ol {
  padding: 0;
  list-style: none;
}

.gap-text {
  color: var(--gap-color);
  font-weight: 600;
}

.short-rest-text {
  color: var(--rest-color);
  font-weight: 600;
  text-decoration: underline 2px;
  text-underline-offset: 3px;
}

.bad-double-text {
  color: var(--double-color);
  font-weight: 600;
}

.duty-0 { --fill: light-dark(#ffe29e, #5e4510); --ink: light-dark(#5c3d00, #ffe7b0); }
.duty-1 { --fill: light-dark(#bfe0fb, #1b4668); --ink: light-dark(#0b3f68, #cfe8fc); }
.duty-2 { --fill: light-dark(#26306b, #aab2f5); --ink: light-dark(#ffffff, #12173d); }
.duty-3 { --fill: light-dark(#c4ebcd, #1f4f2d); --ink: light-dark(#14492a, #cdf2d6); }
.duty-4 { --fill: light-dark(#ffd0b0, #66371a); --ink: light-dark(#6b2c00, #ffdcc4); }
.duty-5 { --fill: light-dark(#14686b, #8fdcd9); --ink: light-dark(#ffffff, #0a3335); }
.duty-off { --fill: transparent; --ink: var(--muted-foreground); }

.duty-leave {
  --stripe: light-dark(#d5dbe3, #39424f);
  --fill: repeating-linear-gradient(135deg, var(--stripe) 0 2px, transparent 2px 5px);
  --ink: var(--foreground);
}

/* A dot in the corner marks whatever an exception has touched. */
.changed::before {
  content: "";
  position: absolute;
  top: 0;
  right: 0;
  width: 6px;
  height: 6px;
  border-radius: 50%;
  background: var(--foreground);
  box-shadow: 0 0 0 1.5px var(--background);
}

.caption {
  color: var(--muted-foreground);
  font-size: 0.6875rem;
  font-weight: 700;
  letter-spacing: 0.08em;
  text-transform: uppercase;
}
