@import "stet/look";

@palette { color: #3b418f; gray: warm }

:root {
  --font-sans: "Iowan Old Style", "Palatino Linotype", Palatino, Georgia, serif;
  --font-heading: var(--font-sans);
  --font-size: 17px;
  --wall: #f6e9d2;
  --paper: #fffaf0;
  --ink: #35293a;
  --soft-ink: #6a5a60;
  --dream: #3b418f;
  --hers: #b8402f;
}

.page {
  display: flex;
  flex-direction: column;
  min-height: 100dvh;
  background: var(--wall);
  color: var(--ink);
}

.page > header {
  display: flex;
  align-items: center;
  gap: 0.25rem;
  padding: 0.6rem 1.5rem 0;
}

h1 { margin: 0 auto 0 0; font-size: 1.5rem; font-style: italic; font-weight: 500 }

canvas { display: block }

/* The kitchen fills the window, with the dream above the table. */
.kitchen {
  flex: 1;
  display: grid;
  grid-template: "web" minmax(24rem, 1fr) "table" 8rem / 1fr;
}

.web { grid-area: web; position: relative; container-type: size }
.web canvas { position: absolute; width: 100%; height: 100% }

.fragment, .fragment:hover, .fragment:active {
  position: absolute;
  left: var(--along);
  top: var(--across);
  width: min(12cqmax, 19cqmin);
  height: min(12cqmax, 19cqmin);
  min-height: 0;
  padding: 0;
  translate: -50% -50%;
  border: 0;
  border-radius: 50%;
  background: none;
  box-shadow: none;
  cursor: default;
}

.fragment.in-reach { cursor: pointer }
.fragment:focus-visible { outline: 2px solid white; outline-offset: -2px }

@container (orientation: portrait) {
  .fragment, .fragment:hover, .fragment:active { left: var(--across); top: var(--along) }
}

.table { grid-area: table }
.spoken { margin: 0; font-size: 1.3rem; line-height: 1.3 }
