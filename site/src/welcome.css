main {
  display: grid;
  grid-template-columns: repeat(auto-fit, minmax(min(100%, 20rem), 1fr));
  gap: 2rem 4rem;
  place-content: center;
  align-items: center;
  max-width: 60rem;
  min-height: 100dvh;
  margin-inline: auto;
  padding: 1.5rem;
}

.pitch, figure { display: grid; gap: 1rem; margin: 0 }
.pitch > :global(svg) { width: 3rem; height: 3rem; padding: .625rem; overflow: visible; border-radius: .875rem; color: var(--primary-foreground); background: var(--primary) }
.pitch > p { font-size: 1.125rem; color: var(--muted-foreground) }
.pitch > *, figure > * { margin-block: 0 }
h1 { font-size: clamp(2rem, 5vw, 3rem); line-height: 1.1 }
figure { gap: .625rem }
