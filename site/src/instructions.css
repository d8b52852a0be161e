section { padding: 0 var(--margin) var(--margin) }
ol { display: grid; grid-template-columns: repeat(4, 1fr); gap: clamp(0.5rem, 1.2vw, 1rem); margin: 0; padding: 0; list-style: none }

.panel { display: flex; flex-direction: column; margin: 0; border: 2px solid var(--ink); border-radius: 0.6rem; background: white; overflow: hidden }
svg { display: block; width: 100%; background: var(--sky) }
rect { fill: var(--rock) }
h3 { margin: 0.7rem 0.8rem 0.25rem; font-size: clamp(0.9rem, 2.5vw, 1.1rem); font-weight: 700; line-height: 1.2 }
p { flex-grow: 1; margin: 0 0.8rem 0.7rem; color: var(--faint-ink); font-size: 0.85rem }
button { align-self: start; height: auto; margin: 0 0.8rem 0.8rem; font-size: 0.82rem; font-weight: 700; white-space: normal }

@media (width < 56rem) {
  ol { grid-template-columns: repeat(2, 1fr) }
}
