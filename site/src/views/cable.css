.cable {
  --steel: light-dark(#4c6480, #8ba3bf);
  --top: 10px;
  --drop: 9px;
  display: flex;
  flex: none;
  height: 4rem;
  padding-inline: 1rem;
  border-bottom: 1px solid var(--border);
  background: linear-gradient(var(--chosen-wash), var(--background));
}

.span {
  position: relative;
  display: flex;
  flex-basis: 0;
  min-width: 0;
}

/* These are the pylons. */
.span::before, .span:last-child::after {
  content: "";
  position: absolute;
  inset: calc(var(--top) - 1px) auto 0 -6px;
  width: 12px;
  background: var(--steel);
  clip-path: polygon(0 0, 100% 0, 100% 3px, 7px 3px, 8px 100%, 4px 100%, 5px 3px, 0 3px);
}

.span:last-child::after {
  inset-inline: auto -6px;
}

svg {
  position: absolute;
  top: var(--top);
  width: 100%;
  height: var(--drop);
  overflow: visible;
}

path {
  fill: none;
  stroke: var(--steel);
  vector-effect: non-scaling-stroke;
}

.month {
  position: absolute;
  inset: auto 0 0 0.4rem;
  overflow: hidden;
  color: var(--muted-foreground);
  font-size: 0.6875rem;
  font-weight: 600;
}

button {
  position: relative;
  display: flex;
  flex: 1 1 0;
  flex-direction: column;
  align-items: center;
  justify-content: start;
  gap: 0;
  min-width: 0;
  padding: calc(var(--top) + var(--sag) * var(--drop)) 0 0;
  border-radius: 0;
  cursor: pointer;
}

button:hover, button[aria-pressed=true] {
  background: color-mix(in srgb, var(--primary) 35%, transparent);
}

.cabin {
  position: relative;
  z-index: 1;
  flex: none;
  width: 10px;
  height: 12px;
  margin-top: 4px;
  border: solid;
  border-width: 2px 2px 6px;
  border-radius: 3px;
  background: var(--background);
  box-shadow: 0 0 0 1px var(--background);
}

/* Three cabins only fit under the cable if they're lower. */
button:has(.cabin:nth-child(3)) .cabin {
  height: 10px;
  border-bottom-width: 4px;
}

.cabin::before {
  content: "";
  position: absolute;
  inset: -6px 2.5px auto;
  height: 4px;
  background: currentColor;
}

.gaps { color: var(--gap-color); }
.rests { color: var(--rest-color); }
.doubles { color: var(--double-color); }
