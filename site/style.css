@import "stet/look";

@palette { color: #3b418f; gray: warm }

:root {
  --font-sans: "Iowan Old Style", "Palatino Linotype", Palatino, Georgia, serif;
  --font-heading: var(--font-sans);
  --font-size: 17px;
  --wall: #f6e9d2;
  --paper: #fffaf0;
  --ink: #35293a;
  --soft-ink: #5f4b4d;
  --dream: #3b418f;
  --hers: #b8402f;
}

.page {
  display: flex;
  flex-direction: column;
  min-height: 100dvh;
  background: var(--wall);
  color: var(--ink);
}

.page > header {
  display: flex;
  align-items: center;
  gap: 0.25rem;
  padding: 0.6rem 1.5rem 0;
}

.page > header button { flex: none }
h1 { flex: none; margin: 0 auto 0 0; font-size: 1.5rem; font-style: italic; font-weight: 500 }

/* A notice goes in the top bar, where it covers nothing and moves nothing, and the bar then stays in
   sight. If there isn't room for both, it takes the title's place. */
.notice { margin: 0 }
.page > .troubled { position: sticky; top: 0; z-index: 1; background: var(--wall) }
:root:has(.troubled) { scroll-padding-top: 3rem }

.troubled .notice {
  margin: -0.3rem auto 0 0;
  padding: 0.1rem 0.4rem;
  border-left: 4px solid #b9770e;
  border-radius: 3px;
  background: var(--paper);
  font-size: clamp(0.72rem, 1.9vw, 0.9rem);
  line-height: 1.1;
}

@media (max-width: 72rem) {
  .troubled h1 { position: absolute; opacity: 0; pointer-events: none }
}

canvas { display: block }

button:where(:not(.primary, .ghost, .agree, .fragment)) { border: 1px solid #d9c39e; background: var(--paper) }
button:where(:not(.primary, .ghost, .agree, .fragment)):hover { background: white }

/* The help and the diary are both written on a sheet of paper. */
.on-paper { width: 36rem; background: var(--paper); color: var(--ink) }
.on-paper h2 { margin-top: 0; font-style: italic; font-weight: 500; outline: none }

/* The comparison and the finished week both sum up, under the same headings. */
.summary { width: 100%; max-width: 90rem; margin: 0 auto; padding: 0.75rem 1rem 3rem }
.summary > header { display: grid; justify-items: center; gap: 0.5rem; text-align: center }
.summary h2 { margin: 0; font-size: clamp(1.7rem, 4vw, 2.5rem); font-weight: 500; outline: none }
.summary h3 { font-size: 1.3rem; font-style: italic; font-weight: 500; text-align: center }

/* The kitchen fills the window, with the dream above the table. */
.kitchen {
  flex: 1;
  display: grid;
  --seat: clamp(15rem, 22vw, 22rem);
  --table-height: 7.5rem;
  grid-template:
    "web listener" minmax(26rem, 1fr)
    "table listener" var(--table-height) / 1fr var(--seat);
  padding: 0 1rem;
  outline: none;
  background: linear-gradient(#e8c79c 0 3px, #f0d5b0 3px, #ecca9e) bottom / 100% var(--table-height)
    no-repeat;
}

.web { grid-area: web; position: relative; container-type: size }
.web canvas { position: absolute; width: 100%; height: 100% }

.fragment, .fragment:hover, .fragment:active {
  position: absolute;
  left: var(--along);
  top: var(--across);
  width: min(12cqmax, 19cqmin);
  height: min(12cqmax, 19cqmin);
  min-height: 0;
  padding: 0;
  translate: -50% -50%;
  border: 0;
  border-radius: 50%;
  background: none;
  box-shadow: none;
  cursor: default;
  touch-action: manipulation;
}

.fragment.in-reach { cursor: pointer }
.fragment:focus-visible { outline: 2px solid white; outline-offset: -2px }

@container (orientation: portrait) {
  .fragment, .fragment:hover, .fragment:active { left: var(--across); top: var(--along) }
}

.teller { grid-area: table; position: relative; display: flex; align-items: center; gap: 1.25rem; min-width: 0 }

/* The cup stands on the table, and its steam rises in front of the dream. */
.coffee { position: relative; flex: none; align-self: stretch; width: 8.75rem; margin: 0 }

.coffee canvas {
  position: absolute;
  bottom: 1.9rem;
  width: 100%;
  height: auto;
  aspect-ratio: 140 / 190;
  pointer-events: none;
}

.coffee figcaption {
  position: absolute;
  inset: auto 0 0.55rem;
  color: var(--ink);
  font-size: 0.95rem;
  font-weight: 600;
  text-align: center;
}

/* The day is on a card that stands at the table's far edge. */
.day {
  position: absolute;
  right: 0.5rem;
  bottom: calc(100% - 0.5rem);
  margin: 0;
  padding: 0.15rem 0.7rem;
  border-top: 5px solid var(--dream);
  border-radius: 3px;
  background: var(--paper);
  box-shadow: 0 2px 0 #d9b684;
  font-weight: 600;
}

/* This stands at the far edge too, so that it takes no room from the words. It has the dream's color,
   so that it isn't taken for something that she says. */
.shut-eyes {
  position: absolute;
  left: 10rem;
  bottom: calc(100% - 0.3rem);
  border: 1px solid var(--paper);
  border-radius: 1.1rem;
  font-size: 1rem;
}

.shut-eyes:disabled { background: #ddd0cf; color: #86788a; opacity: 1 }

.words { flex: 1; min-width: 0 }
.spoken { margin: 0; font-size: clamp(1rem, 1.7vw, 1.35rem); line-height: 1.25; animation: arrive 0.6s }

.hint {
  min-height: 2.6em;
  margin: 0.3rem 0 0;
  color: var(--soft-ink);
  font-size: clamp(0.85rem, 1.35vw, 1.05rem);
  line-height: 1.3;
}

@keyframes arrive { from { opacity: 0 } }

.listener {
  grid-area: listener;
  position: relative;
  display: flex;
  flex-direction: column;
  justify-content: end;
}

/* The sun climbs a little with each sentence. */
.window {
  position: absolute;
  inset: 1.5rem 16% auto;
  aspect-ratio: 4 / 5;
  overflow: hidden;
  border: 8px solid var(--paper);
  border-radius: 50% 50% 4px 4px / 40% 40% 4px 4px;
  background: linear-gradient(#b5d4e6, #f6dfc4 65%, #f9c8a0);
  box-shadow: 0 0 0 2px #e3cfae;
}

.window::before {
  content: "";
  position: absolute;
  top: calc(66% - var(--sentences) * 4.5%);
  left: 56%;
  width: 28%;
  aspect-ratio: 1;
  border-radius: 50%;
  background: #fff6d0;
  box-shadow: 0 0 2rem 1rem #ffe9a8;
  transition: top 1.5s;
}

/* These are the two bars, and then the hills. */
.window::after {
  content: "";
  position: absolute;
  inset: 0;
  background:
    linear-gradient(var(--paper) 0 0) 50% 0 / 5px 100% no-repeat,
    linear-gradient(var(--paper) 0 0) 0 42% / 100% 5px no-repeat,
    radial-gradient(70% 22% at 15% 100%, #9dba94 99%, transparent),
    radial-gradient(80% 24% at 85% 100%, #bccba3 99%, transparent);
}

/* Her picture reaches past the table's edge, so that her arms rest on it. */
.listener canvas {
  position: relative;
  width: var(--seat);
  height: var(--seat);
  margin-bottom: calc(var(--seat) * -0.12);
  pointer-events: none;
}

.worries {
  height: var(--table-height);
  margin: 0;
  padding: calc(var(--seat) * 0.12 + 0.4rem) 1rem 0;
  color: var(--soft-ink);
  font-size: 0.9rem;
  font-style: italic;
  line-height: 1.3;
  text-align: center;
}

.bubble {
  position: relative;
  margin: 0 0.5rem 0.8rem;
  padding: 0.9rem 1rem;
  border: 2px solid var(--edge, #e3cfae);
  border-radius: 1.1rem;
  background: var(--paper);
}

.bubble.guessing { --edge: #dd6a55 }
.bubble p { margin: 0; font-size: 1.1rem; line-height: 1.3 }

.tail {
  position: absolute;
  bottom: -10px;
  left: 30%;
  width: 16px;
  height: 16px;
  border: inherit;
  border-width: 0 2px 2px 0;
  background: inherit;
  rotate: 45deg;
  pointer-events: none;
}

.answers { display: flex; gap: 0.5rem; margin-top: 0.7rem }
.answers button { flex: auto; font-size: 1rem }
.agree { border-color: var(--hers); background: var(--hers); color: white }
.agree:hover { background: #9c3324 }

@media (max-height: 44rem) {
  .window { display: none }
}

/* On a phone, either way up, she sits beside her bubble and the table is below them both. The web has
   what's left by the most that she says and the longest preview. Her row and the table grow downward
   when somebody says something longer, so that the web doesn't shift. */
@media (max-width: 52rem), (max-height: 34rem) {
  html { scrollbar-gutter: stable }
  .page { --bar-height: 2.5rem }
  .page > header { gap: 0; height: var(--bar-height); padding: 0 0.3rem 0 0.8rem }
  .page > header button { min-height: 2.4rem; padding-inline: 0.5rem }
  h1 { font-size: min(1.2rem, 5vw); white-space: nowrap }
  .troubled .notice { margin-top: 0; padding-block: 0 }

  .kitchen {
    --seat: clamp(5rem, min(24vw, 13dvh), 7.5rem);
    --her-height: clamp(6rem, 15dvh, 7.25rem);
    --edge-height: clamp(2.3rem, 6.5dvh, 3.5rem);
    --least-web: 17rem;
    --web-height: max(var(--least-web), 100dvh - var(--bar-height) - clamp(14.75rem, 37dvh, 18rem));
    grid-template:
      "web web" var(--web-height)
      "bubble her" minmax(var(--her-height), max-content)
      "table table" 1fr
      "worries worries" auto / minmax(0, 27rem) minmax(calc(var(--seat) - 0.6rem), 1fr);
    padding: 0;
    background: none;
  }

  .kitchen::before {
    content: "";
    grid-area: table / table / worries / worries;
    background: linear-gradient(#e8c79c 0 3px, #f0d5b0 3px, #ecca9e 30rem);
  }

  .listener { display: contents }
  .listener canvas { grid-area: her; align-self: end; margin-left: -0.6rem }
  .window { display: none }
  .worries { grid-area: worries; height: auto; padding: 0 0.5rem 0.2rem; font-size: 0.8rem }

  .bubble { grid-area: bubble; align-self: end; margin: 0 0.3rem 0.3rem 0.5rem; padding: 0.3rem 0.5rem }
  .bubble p { font-size: clamp(0.88rem, 2.1dvh, 0.95rem); line-height: 1.2 }
  .answers { margin-top: 0.25rem }
  .answers button { min-height: 2.1rem; padding-inline: 0.4rem; font-size: 0.95rem }

  /* Even a bubble of one line has a straight side that's long enough for its tail. */
  .bubble { border-radius: 0.4rem }
  .tail { inset: calc(50% - 6px) -8px auto auto; width: 12px; height: 12px; rotate: -45deg }

  /* The coffee, the button and the day stand along the table's edge, so the words have its whole width. */
  .teller {
    display: grid;
    grid-template: "coffee button day" var(--edge-height) "words words words" / auto auto 1fr;
    align-content: start;
    align-items: end;
    gap: 0 0.3rem;
    padding: 0 0.5rem;
  }

  .coffee { display: flex; align-items: end; width: auto; padding-left: calc(var(--edge-height) * 1.15) }
  .coffee canvas { left: 0; bottom: 0; width: calc(var(--edge-height) * 1.1) }
  .coffee figcaption { position: static; width: 11.2ch; font-size: 0.75rem; line-height: 1.15 }

  .shut-eyes { position: static; min-height: 2rem; padding: 0 0.45rem; font-size: 0.8rem; line-height: 1; white-space: normal }
  .day { position: static; grid-area: day; justify-self: end; padding: 0 0.25rem; border-top-width: 3px }
  .day { font-size: 0.75rem; line-height: 1.3 }

  .words { grid-area: words; margin: 0.3rem 0 0.2rem }
  .spoken { font-size: clamp(0.95rem, 2.5dvh, 1.02rem); line-height: 1.2 }
  .hint { min-height: 0; font-size: 0.85rem; line-height: 1.2 }

  /* A tap's preview comes before the sentence. If a wide font makes it too long for the screen even so,
     it rides up over the table's edge, across a spacer that its margin cancels. */
  .words:has(.tapped) { display: flex; flex-direction: column-reverse }
  .words:has(.tapped)::after { content: ""; height: var(--edge-height) }

  .hint.tapped {
    position: sticky;
    bottom: 0;
    margin: calc(var(--edge-height) * -1) -0.3rem 0.3rem;
    padding: 0.1rem 0.3rem;
    border-radius: 0.4rem;
    background: var(--paper);
  }
}

/* A web this narrow only has room for its fragments if it's taller than it's wide. */
@media (max-width: 22.4rem) {
  .kitchen { --least-web: 22.5rem }
}

/* On its side, the web has the whole height, with her and the table beside it. */
@media (max-height: 34rem) and (min-width: 35rem) {
  .kitchen {
    --her-height: 7.25rem;
    grid-template:
      "web bubble her" minmax(var(--her-height), max-content)
      "web table table" 1fr
      "web worries worries" auto / minmax(0, 1fr) clamp(14.5rem, 32vw, 22rem) calc(var(--seat) - 0.6rem);
  }

  .kitchen::before { border-top-left-radius: 0.6rem }
  .web { height: max(var(--least-web), 100dvh - var(--bar-height)) }
}
