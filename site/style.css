@import "stet/look";

@palette { color: #1f5f9e; gray: cool }

:root {
  --font-size: 14px;

  /* Each of the two kinds of problem has one color, wherever it shows. */
  --gap-color: light-dark(#cf1f2e, #ff7b82);
  --gap-wash: light-dark(#fde9ea, #451c21);
  --rest-color: light-dark(#a21caf, #ee9bf7);
  --rest-wash: light-dark(#f9e8fb, #3c1e42);
  --mistake-color: light-dark(#8f4d00, #f5bd62);
  --mistake-wash: light-dark(#fff1d6, #3f2e10);
  --chosen-wash: light-dark(#e1eefb, #1b3149);
  --quiet-wash: light-dark(#f4f7fa, #161c24);
}

h2, h3, p, ul, ol {
  margin: 0;
}

ul, ol {
  padding: 0;
  list-style: none;
}

.gap-text {
  color: var(--gap-color);
  font-weight: 600;
}

.short-rest-text {
  color: var(--rest-color);
  font-weight: 600;
  text-decoration: underline 2px;
  text-underline-offset: 3px;
}
