.teller { grid-area: table; position: relative; display: flex; align-items: center; gap: 1.25rem; min-width: 0 }

/* The cup stands on the table, and its steam rises in front of the dream. */
.coffee { position: relative; flex: none; align-self: stretch; width: 8.75rem; margin: 0 }

.coffee canvas {
  position: absolute;
  bottom: 1.9rem;
  width: 100%;
  height: auto;
  aspect-ratio: 140 / 190;
  pointer-events: none;
}

.coffee figcaption {
  position: absolute;
  inset: auto 0 0.55rem;
  color: var(--ink);
  font-size: 0.95rem;
  font-weight: 600;
  text-align: center;
}

/* The day is on a card that stands at the table's far edge. */
.day {
  position: absolute;
  right: 0.5rem;
  bottom: calc(100% - 0.5rem);
  margin: 0;
  padding: 0.15rem 0.7rem;
  border-top: 5px solid var(--dream);
  border-radius: 3px;
  background: var(--paper);
  box-shadow: 0 2px 0 #d9b684;
  font-weight: 600;
}

/* This stands at the far edge too, so that it takes no room from the words. It has the dream's color,
   so that it isn't taken for something that she says. */
.shut-eyes {
  position: absolute;
  left: 10rem;
  bottom: calc(100% - 0.3rem);
  border: 1px solid var(--paper);
  border-radius: 1.1rem;
  font-size: 1rem;
}

.shut-eyes:disabled { background: #ddd0cf; color: #86788a; opacity: 1 }

.words { flex: 1; min-width: 0 }
.spoken { margin: 0; font-size: clamp(1rem, 1.7vw, 1.35rem); line-height: 1.25; animation: arrive 0.6s }

.hint {
  min-height: 2.6em;
  margin: 0.3rem 0 0;
  color: var(--soft-ink);
  font-size: clamp(0.85rem, 1.35vw, 1.05rem);
  line-height: 1.3;
}

@keyframes arrive { from { opacity: 0 } }

/* On a phone, as app.css lays it out. */
@media (max-width: 52rem), (max-height: 34rem) {
  /* The coffee, the button and the day stand along the table's edge, so the words have its whole width. */
  .teller {
    display: grid;
    grid-template: "coffee button day" var(--edge-height) "words words words" / auto auto 1fr;
    align-content: start;
    align-items: end;
    gap: 0 0.3rem;
    padding: 0 0.5rem;
  }

  .coffee { display: flex; align-items: end; width: auto; padding-left: calc(var(--edge-height) * 1.15) }
  .coffee canvas { left: 0; bottom: 0; width: calc(var(--edge-height) * 1.1) }
  .coffee figcaption { position: static; width: 11.2ch; font-size: 0.75rem; line-height: 1.15 }

  .shut-eyes {
    position: static;
    min-height: 2rem;
    padding: 0 0.45rem;
    font-size: 0.8rem;
    line-height: 1;
    white-space: normal;
  }

  .day {
    position: static;
    grid-area: day;
    justify-self: end;
    padding: 0 0.25rem;
    border-top-width: 3px;
    font-size: 0.75rem;
    line-height: 1.3;
  }

  .words { grid-area: words; margin: 0.3rem 0 0.2rem }
  .spoken { font-size: clamp(0.95rem, 2.5dvh, 1.02rem); line-height: 1.2 }
  .hint { min-height: 0; font-size: 0.85rem; line-height: 1.2 }

  /* A tap's preview comes before the sentence. If a wide font makes it too long for the screen even so,
     it rides up over the table's edge, across a spacer that its margin cancels. */
  .words:has(.tapped) { display: flex; flex-direction: column-reverse }
  .words:has(.tapped)::after { content: ""; height: var(--edge-height) }

  .hint.tapped {
    position: sticky;
    bottom: 0;
    margin: calc(var(--edge-height) * -1) -0.3rem 0.3rem;
    padding: 0.1rem 0.3rem;
    border-radius: 0.4rem;
    background: var(--paper);
  }
}
