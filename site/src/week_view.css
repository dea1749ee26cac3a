h3 { margin: 0 0 0.25rem }
.hearts { margin: 0; font-size: 1.15rem }

.mornings {
  display: grid;
  grid-template-columns: repeat(auto-fill, minmax(min(24rem, 100%), 1fr));
  gap: 1.5rem 0.5rem;
  margin: 1.25rem 0 2rem;
}

.morning { display: grid; align-content: start; justify-items: center; min-width: 0 }

.details p { text-align: center }
.details ul { display: grid; gap: 0.4rem; margin: 0.75rem 1rem 0; padding: 0; list-style: none }
.details li { margin: 0; padding: 0.45rem 0.8rem; border-radius: 0.5rem; background: #ffddd0 }
.details strong { color: var(--hers) }

footer { display: flex; flex-wrap: wrap; justify-content: center; gap: 0.5rem }

@media (max-width: 34rem) {
  .review { padding-inline: 0 }
}
