@import "stet/look";

@palette { color: #3d5a98; gray: warm }

:root {
  --font-heading: "Iowan Old Style", "Palatino Linotype", Palatino, Georgia, serif;
  --font-size: 0.9375rem;
  --radius: 12px;
  --background: light-dark(#faf6ee, #1b1917);

  /* A word's clues line up with the field for guessing it. */
  --letter-columns: repeat(5, min(2.9rem, 10.4vw));
  --letter-gap: 5px;
}

/* Each side has its yarn. `--yarn` is dark enough for white letters, and `--yarn-text` is for words on the page. */
.across { --yarn: #b8432f; --yarn-text: light-dark(#a63a27, #f29a87) }
.down { --yarn: #35599c; --yarn-text: light-dark(#2f4f8c, #9db8ee) }

/* A running stitch divides the sections. */
main.flow > section { border-top: 3px dashed #d9a441 }
main.flow > section > h2 { font-family: var(--font-heading); font-size: 1.3rem }

.list small { white-space: normal }

/* A sock beside some words. */
.hero { display: grid; gap: 2rem 4rem; grid-template-columns: repeat(auto-fit, minmax(min(20rem, 100%), 1fr)); align-items: center; overflow-wrap: anywhere }
.hero > svg { max-width: min(26rem, 65vw); margin-inline: auto }

.sign-in { width: 100%; max-width: 24rem; margin-inline: auto }
.signed-out { visibility: hidden }
.sign-in-again { width: 26rem; border: 0; background: none; box-shadow: none }
.sign-in-again[open] { display: grid; gap: 1rem }
.sign-in-again > .row { order: -1 }
.sign-in-again::backdrop { background: var(--background) }
fieldset[name=code] { display: contents }
