/* app.css gives the web its size. */
.web { grid-area: web; position: relative; container-type: size }
canvas { position: absolute; width: 100%; height: 100% }

.fragment, .fragment:hover, .fragment:active {
  position: absolute;
  left: var(--along);
  top: var(--across);
  width: min(12cqmax, 19cqmin);
  height: min(12cqmax, 19cqmin);
  min-height: 0;
  padding: 0;
  translate: -50% -50%;
  border: 0;
  border-radius: 50%;
  background: none;
  box-shadow: none;
  cursor: default;
  touch-action: manipulation;
}

.fragment.in-reach { cursor: pointer }
.fragment:focus-visible { outline: 2px solid white; outline-offset: -2px }

/* In a tall box the web runs downward. layout.stet turns the picture by the same rule. */
@container (orientation: portrait) {
  .fragment, .fragment:hover, .fragment:active { left: var(--across); top: var(--along) }
}

/* On a phone's side, her row and the table may grow past the window, but the web doesn't. */
@media (max-height: 34rem) and (min-width: 35rem) {
  .web { height: max(var(--least-web), 100dvh - var(--bar-height)) }
}
