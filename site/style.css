/* What the views share. Each view's own rules are in the sheet of the same name in src/.

   "A phone" is any window up to 52rem wide or up to 34rem high. Each sheet that changes for one repeats
   that query, so change them together. */
@import "stet/look";

@palette { color: #3b418f; gray: warm }

:root {
  --font-sans: "Iowan Old Style", "Palatino Linotype", Palatino, Georgia, serif;
  --font-heading: var(--font-sans);
  --font-size: 17px;
  --wall: #f6e9d2;
  --paper: #fffaf0;
  --ink: #35293a;
  --soft-ink: #5f4b4d;
  --dream: #3b418f;
  --hers: #b8402f;
}

/* The top bar stays in sight while it has a notice, so nothing should be scrolled to under it. */
:root:has(.troubled) { scroll-padding-top: 3rem }

/* On a phone a long sentence can bring a scrollbar, which mustn't make the web narrower. */
@media (max-width: 52rem), (max-height: 34rem) {
  html { scrollbar-gutter: stable }
}

canvas { display: block }

button:where(:not(.primary, .ghost, .agree, .fragment)) { border: 1px solid #d9c39e; background: var(--paper) }
button:where(:not(.primary, .ghost, .agree, .fragment)):hover { background: white }

/* The help and the diary are both written on a sheet of paper. */
.on-paper { width: 36rem; background: var(--paper); color: var(--ink) }
.on-paper h2 { margin-top: 0; font-style: italic; font-weight: 500; outline: none }

/* The comparison and the finished week both sum up, under the same headings. */
.summary { width: 100%; max-width: 90rem; margin: 0 auto; padding: 0.75rem 1rem 3rem }
.summary > header { display: grid; justify-items: center; gap: 0.5rem; text-align: center }
.summary h2 { margin: 0; font-size: clamp(1.7rem, 4vw, 2.5rem); font-weight: 500; outline: none }
.summary h3 { font-size: 1.3rem; font-style: italic; font-weight: 500; text-align: center }
