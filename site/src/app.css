.page {
  display: flex;
  flex-direction: column;
  min-height: 100dvh;
  background: var(--wall);
  color: var(--ink);
}

header {
  display: flex;
  align-items: center;
  gap: 0.25rem;
  padding: 0.6rem 1.5rem 0;
}

header button { flex: none }
h1 { flex: none; margin: 0 auto 0 0; font-size: 1.5rem; font-style: italic; font-weight: 500 }

/* A notice goes in the top bar, where it covers nothing and moves nothing, and the bar then stays in
   sight. If there isn't room for both, it takes the title's place. */
.notice { margin: 0 }
.troubled { position: sticky; top: 0; z-index: 1; background: var(--wall) }

.troubled .notice {
  margin: -0.3rem auto 0 0;
  padding: 0.1rem 0.4rem;
  border-left: 4px solid #b9770e;
  border-radius: 3px;
  background: var(--paper);
  font-size: clamp(0.72rem, 1.9vw, 0.9rem);
  line-height: 1.1;
}

@media (max-width: 72rem) {
  .troubled h1 { position: absolute; opacity: 0; pointer-events: none }
}

/* On a phone the top bar has a fixed height, so that the web can take what's left. */
@media (max-width: 52rem), (max-height: 34rem) {
  .page { --bar-height: 2.5rem }
  header { gap: 0; height: var(--bar-height); padding: 0 0.3rem 0 0.8rem }
  header button { min-height: 2.4rem; padding-inline: 0.5rem }
  h1 { font-size: min(1.2rem, 5vw); white-space: nowrap }
  .troubled .notice { margin-top: 0; padding-block: 0 }
}

/* The kitchen fills the window, with the dream above the table. */
.kitchen {
  flex: 1;
  display: grid;
  --seat: clamp(15rem, 22vw, 22rem);
  --table-height: 7.5rem;
  grid-template:
    "web listener" minmax(26rem, 1fr)
    "table listener" var(--table-height) / 1fr var(--seat);
  padding: 0 1rem;
  outline: none;
  background: linear-gradient(#e8c79c 0 3px, #f0d5b0 3px, #ecca9e) bottom / 100% var(--table-height)
    no-repeat;
}

/* On a phone, either way up, she sits beside her bubble and the table is below them both. Her row and
   the table grow downward when somebody says something longer, so that the web doesn't shift.

   layout.stet only has room for every name in a web of at least 345 by 270 pixels. These sizes leave
   it that much from 360 by 553, even beside a scrollbar of 15, and phones.tests checks that they do. */
@media (max-width: 52rem), (max-height: 34rem) {
  .kitchen {
    --seat: clamp(5rem, min(24vw, 13dvh), 7.5rem);
    --her-overlap: 0.6rem;
    --her-width: calc(var(--seat) - var(--her-overlap));
    --her-height: clamp(6rem, 15dvh, 7.25rem);
    --edge-height: clamp(2.3rem, 6.5dvh, 3.5rem);

    /* This is kept for the most that she says, the table's edge and the longest preview. Its least is
       6rem, 2.3rem and 6.45rem for those, which leaves the web 277 pixels of 553. */
    --below-web: clamp(14.75rem, 37dvh, 18rem);

    /* This is the 270 pixels, rounded up to a whole rem. */
    --least-web: 17rem;
    --web-height: max(var(--least-web), 100dvh - var(--bar-height) - var(--below-web));

    grid-template:
      "web web" var(--web-height)
      "bubble her" minmax(var(--her-height), max-content)
      "table table" 1fr
      "worries worries" auto / minmax(0, 27rem) minmax(var(--her-width), 1fr);
    padding: 0;
    background: none;
  }

  .kitchen::before {
    content: "";
    grid-area: table / table / worries / worries;
    background: linear-gradient(#e8c79c 0 3px, #f0d5b0 3px, #ecca9e 30rem);
  }
}

/* 22.4rem is just under 360 pixels. A web that narrow only has room for its fragments if it runs
   downward, so it's made taller than the window can be wide. */
@media (max-width: 22.4rem) {
  .kitchen { --least-web: 22.5rem }
}

/* On its side, the web has the whole height, with her and the table beside it. Of 667 pixels, her
   bubble's 14.5rem and her picture leave the web its 345. */
@media (max-height: 34rem) and (min-width: 35rem) {
  .kitchen {
    --her-height: 7.25rem;
    grid-template:
      "web bubble her" minmax(var(--her-height), max-content)
      "web table table" 1fr
      "web worries worries" auto / minmax(0, 1fr) clamp(14.5rem, 32vw, 22rem) var(--her-width);
  }

  .kitchen::before { border-top-left-radius: 0.6rem }
}
