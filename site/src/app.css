.safety-card {
  /* On a short screen the card narrows, so that the chart and its slider fit together. */
  max-width: clamp(68rem, 187vh - 5rem, 100rem);
  margin: 0 auto;
  background: var(--paper);
  border-radius: clamp(0rem, 3vw - 1.1rem, 1.1rem);
  box-shadow: 0 0.4rem 2rem #17233b30;
  overflow: clip;
}

.masthead {
  display: flex;
  flex-wrap: wrap;
  gap: 0.75rem 2rem;
  align-items: center;
  justify-content: space-between;
  padding: 1rem var(--margin);
  background: var(--red);
  color: white;
}
h1 { margin: 0; font-size: clamp(1.7rem, 4vw, 2.6rem); font-weight: 700; letter-spacing: -0.03em; line-height: 1.1 }
.disclaimer { padding: 0.5rem 0.9rem; border-radius: 0.4rem; background: var(--yellow); color: var(--ink); font-size: 0.85rem }
.disclaimer strong { display: block; font-size: 1.05rem; font-weight: 700 }
.masthead p { margin: 0 }

.safety-card > :global(section > h2) {
  margin: 0 0 0.8rem;
  padding-top: 0.7rem;
  border-top: 4px solid var(--red);
  font-size: 1.5rem;
  font-weight: 700;
  letter-spacing: -0.02em;
}

footer { padding: 1rem var(--margin); background: var(--red); color: white }
