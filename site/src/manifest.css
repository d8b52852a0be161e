section { --background: var(--paper); padding: 0 var(--margin) var(--margin) }
p { margin: -0.5rem 0 0.8rem; color: var(--faint-ink) }
button { color: var(--ink); font-weight: 700; white-space: nowrap }

/* On a tablet the columns close up, or the last would be out of sight. */
@media (48rem <= width < 60rem) {
  section :global(table :is(th, td)) { padding-left: 0; padding-right: 0.5rem; font-size: 0.82rem }
}
