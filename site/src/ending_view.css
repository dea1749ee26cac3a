.ending { display: grid; grid-template-columns: 1fr 1fr; gap: 0 1rem }

header { grid-column: 1 / -1 }
header p { margin: 0 }
h3 { margin: 1rem 0 0.25rem }
.when { color: var(--soft-ink); font-variant: small-caps; letter-spacing: 0.06em }
.heart { font-size: 1.15rem; text-wrap: balance }

.again { display: flex; flex-wrap: wrap; align-items: center; justify-content: center; gap: 0.5rem }
.again p { margin-right: 0.5rem; color: var(--soft-ink); font-style: italic }

section { min-width: 0 }
canvas { width: 100%; height: auto; aspect-ratio: 10 / 7 }

/* The same three colors mark the tally, the sentences and the pictures. */
.saved { --mark: #e2a93b; --mark-text: #7a5410 }
.lost { --mark: #3b418f; --mark-text: #3b418f }
.hers { --mark: #ee7860; --mark-text: var(--hers) }

.tally { display: flex; gap: 1.5rem; margin: 0; padding: 0; list-style: none; font-size: 1.15rem }
.tally li { display: flex; align-items: center; gap: 0.4rem; margin: 0; font-weight: 600 }
.tally li::before { content: ""; width: 0.9em; height: 0.9em; border-radius: 50%; background: var(--mark) }

ol { display: grid; gap: 0.4rem; margin: 1rem 1rem 0; padding: 0; list-style: none }
ol li { margin: 0; padding: 0.45rem 0.8rem; border-radius: 0.5rem; background: var(--paper) }
ol li.lost { background: rgb(59 65 143 / 0.08); color: #514b6b }
ol li.hers { background: #ffddd0 }
ol p { margin: 0; font-size: 1.05rem; line-height: 1.3 }
ol small { color: var(--mark-text); font-size: 0.85rem; font-style: italic }

@media (max-width: 56rem) {
  .ending { grid-template-columns: 1fr; padding-inline: 0 }
  header { padding: 0 1rem }

  /* The two pictures stay together, ahead of the two texts. */
  section { display: contents }
  ol { order: 1; margin-top: 1.5rem }
}

@media (max-width: 34rem) {
  canvas { aspect-ratio: 3 / 4 }
  .again p { width: 100%; margin: 0 }
}
