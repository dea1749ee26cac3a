.listener {
  grid-area: listener;
  position: relative;
  display: flex;
  flex-direction: column;
  justify-content: end;
}

/* The sun climbs a little with each sentence. */
.window {
  position: absolute;
  inset: 1.5rem 16% auto;
  aspect-ratio: 4 / 5;
  overflow: hidden;
  border: 8px solid var(--paper);
  border-radius: 50% 50% 4px 4px / 40% 40% 4px 4px;
  background: linear-gradient(#b5d4e6, #f6dfc4 65%, #f9c8a0);
  box-shadow: 0 0 0 2px #e3cfae;
}

.window::before {
  content: "";
  position: absolute;
  top: calc(66% - var(--sentences) * 4.5%);
  left: 56%;
  width: 28%;
  aspect-ratio: 1;
  border-radius: 50%;
  background: #fff6d0;
  box-shadow: 0 0 2rem 1rem #ffe9a8;
  transition: top 1.5s;
}

/* These are the two bars, and then the hills. */
.window::after {
  content: "";
  position: absolute;
  inset: 0;
  background:
    linear-gradient(var(--paper) 0 0) 50% 0 / 5px 100% no-repeat,
    linear-gradient(var(--paper) 0 0) 0 42% / 100% 5px no-repeat,
    radial-gradient(70% 22% at 15% 100%, #9dba94 99%, transparent),
    radial-gradient(80% 24% at 85% 100%, #bccba3 99%, transparent);
}

/* Her picture reaches past the table's edge, so that her arms rest on it. */
canvas {
  position: relative;
  width: var(--seat);
  height: var(--seat);
  margin-bottom: calc(var(--seat) * -0.12);
  pointer-events: none;
}

.worries {
  height: var(--table-height);
  margin: 0;
  padding: calc(var(--seat) * 0.12 + 0.4rem) 1rem 0;
  color: var(--soft-ink);
  font-size: 0.9rem;
  font-style: italic;
  line-height: 1.3;
  text-align: center;
}

.bubble {
  position: relative;
  margin: 0 0.5rem 0.8rem;
  padding: 0.9rem 1rem;
  border: 2px solid var(--edge, #e3cfae);
  border-radius: 1.1rem;
  background: var(--paper);
}

.bubble.guessing { --edge: #dd6a55 }
.bubble p { margin: 0; font-size: 1.1rem; line-height: 1.3 }

.tail {
  position: absolute;
  bottom: -10px;
  left: 30%;
  width: 16px;
  height: 16px;
  border: inherit;
  border-width: 0 2px 2px 0;
  background: inherit;
  rotate: 45deg;
  pointer-events: none;
}

.answers { display: flex; gap: 0.5rem; margin-top: 0.7rem }
.answers button { flex: auto; font-size: 1rem }
.agree { border-color: var(--hers); background: var(--hers); color: white }
.agree:hover { background: #9c3324 }

@media (max-height: 44rem) {
  .window { display: none }
}

/* On a phone she sits beside her bubble, and each of these has its own place in app.css's grid. */
@media (max-width: 52rem), (max-height: 34rem) {
  .listener { display: contents }
  .window { display: none }
  canvas { grid-area: her; align-self: end; margin-left: calc(-1 * var(--her-overlap)) }
  .worries { grid-area: worries; height: auto; padding: 0 0.5rem 0.2rem; font-size: 0.8rem }

  /* With corners this tight, even a bubble of one line has a straight side for its tail. */
  .bubble {
    grid-area: bubble;
    align-self: end;
    margin: 0 0.3rem 0.3rem 0.5rem;
    padding: 0.3rem 0.5rem;
    border-radius: 0.4rem;
  }

  .bubble p { font-size: clamp(0.88rem, 2.1dvh, 0.95rem); line-height: 1.2 }
  .tail { inset: calc(50% - 6px) -8px auto auto; width: 12px; height: 12px; rotate: -45deg }
  .answers { margin-top: 0.25rem }
  .answers button { min-height: 2.1rem; padding-inline: 0.4rem; font-size: 0.95rem }
}
