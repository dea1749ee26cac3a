ul { margin: 0 0 1rem; padding: 0; list-style: none }

li {
  display: flex;
  flex-wrap: wrap;
  align-items: center;
  gap: 0.4rem 0.8rem;
  margin: 0;
  padding: 0.6rem 0;
  border-bottom: 1px solid #e3cfae;
}

.title { color: var(--dream); font-size: 1.05rem; font-weight: 600 }

.closed {
  display: flex;
  flex-wrap: wrap;
  align-items: center;
  gap: 0.3rem;
  width: 100%;
  color: var(--soft-ink);
  font-size: 0.9rem;
  font-style: italic;
}

/* A morning that's reread has as much room as it had the first time. */
.rereading {
  width: 100%;
  max-width: none;
  height: 100%;
  max-height: none;
  margin: 0;
  padding: 0;
  border: 0;
  border-radius: 0;
  background: var(--wall);
  color: var(--ink);
}
