/* The bar along the top, the drawings on the left and the findings on the right. */
.app {
  display: grid;
  grid-template: "top top" auto "bench findings" minmax(0, 1fr) / minmax(0, 1fr) clamp(22rem, 31vw, 26rem);
  height: 100dvh;
}

.top {
  grid-area: top;
  display: flex;
  align-items: center;
  gap: 0.25rem;
  padding: 0.45rem 1rem;
  border-bottom: 1px solid var(--border);

  h1 { margin: 0 auto 0 0.4rem; font-size: 1.3rem; white-space: nowrap }
}

.bench { position: relative; grid-area: bench; display: flex; flex-direction: column; min-width: 0 }

.help {
  width: min(42rem, 100% - 2rem);
  max-width: none;

  h2 { outline: none }
  .shortcuts { display: grid; grid-template-columns: repeat(auto-fill, minmax(16rem, 1fr)); column-gap: 2rem }
}
