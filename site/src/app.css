.app {
  display: flex;
  flex-direction: column;
  height: 100dvh;
}

.bar {
  display: flex;
  align-items: center;
  gap: 0.25rem;
  flex: none;
  height: 3.25rem;
  padding: 0 0.875rem;
  background: url(/ridge.svg) bottom center / auto 100% no-repeat #10263f;
  color: white;
}

h1 {
  display: flex;
  align-items: center;
  gap: 0.625rem;
  margin: 0 auto 0 0;
  font-size: 1.0625rem;
  white-space: nowrap;
}

.mark {
  display: grid;
  place-items: center;
  width: 2rem;
  height: 2rem;
  border-radius: 0.375rem;
  background: #d52b1e;
}

@media (width < 1000px) {
  .bar { background-image: none; gap: 0; }
}

@media print {
  .app { display: block; height: auto; }
  .bar { display: none; }
}
