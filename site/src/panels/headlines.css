.headlines {
  display: grid;
  grid-template-columns: repeat(auto-fit, minmax(10rem, 1fr));
  gap: 1rem;
}

section.panel { gap: 0.375rem }
#gini { --tone: var(--lagoon) }
#poverty { --tone: var(--coral) }

p { display: flex; flex-wrap: wrap; align-items: baseline; gap: 0 0.5rem; font-size: 0.8125rem }
strong { color: var(--tone); font-size: 2rem; line-height: 1.1; font-variant-numeric: tabular-nums }

.alert { margin: 0.5rem 0 0 }

.track {
  position: relative;
  height: 0.625rem;
  margin-top: auto;
  border-inline: 2px solid var(--sand-edge);
  background: var(--sand);
}

.marker {
  position: absolute;
  top: 50%;
  width: 0.375rem;
  height: 1.125rem;
  border-radius: 0.25rem;
  background: var(--tone);
  translate: -50% -50%;
}

dl, dl div {
  display: flex;
  flex-wrap: wrap;
  align-items: baseline;
  justify-content: space-between;
  gap: 0 0.375rem;
  font-size: 0.875rem;
}

dt { color: var(--muted-foreground) }
dd { margin: 0; font-weight: 600 }

/* Both figures stay side by side on a phone, where a drag above or below can be seen to move them. */
@media (width < 32rem) {
  section.panel { padding: 0.75rem }
  h2 { font-size: 0.875rem }
  p, dl div { flex-direction: column }
  dl div:last-child { align-items: end }
}
