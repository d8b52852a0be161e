section { --background: var(--paper); padding: 0 var(--margin) var(--margin) }
p { margin: -0.5rem 0 0.8rem; color: var(--faint-ink) }
button { color: var(--ink); font-weight: 700 }
