@import "stet/look";
@palette { color: #5ee85a }

:root { --font-heading: "Iowan Old Style", Palatino, Georgia, serif; }

/* On a phone, a swipe down at the top of the page would otherwise reload it, and end the game. */
:root { overscroll-behavior-y: contain; }

main {
  background: #101814;
  display: grid;
  grid-template: "meadow notebook" minmax(0, 1fr) "toolbar notebook" auto / minmax(0, 1fr) 22rem;
  height: 100dvh;

  /* A shorter window scrolls, or the tools would leave the meadow too small for its labels. */
  min-height: 24rem;
}

.toasts { --toasts-inset: auto 1rem 5rem auto; }

/* These match the colors in src/picture/tints.stet. */
.dye-green { --dye: #62ff2e; }
.dye-pink { --dye: #ff3fb4; }
.dye-blue { --dye: #2ee6ff; }
.dye-amber { --dye: #ffc21f; }
.dye-violet { --dye: #a070ff; }
.dye-red { --dye: #ff4a2e; }

/* These match the colors in src/picture/chalk.stet. */
.chalk-passage { color: white; }
.chalk-pool { color: #9ccbff; }
.chalk-gravel { color: #ffd9a0; }

.chalk-pin { color: #ffe95c; }

/* On a narrow screen, the notebook goes under the meadow and the page scrolls. */
@media (max-width: 56rem) {
  main {
    grid-template: "meadow" min(80vw, 100dvh - 4.5rem) "toolbar" auto "notebook" 1fr / minmax(0, 1fr);
    height: auto;
    min-height: 100dvh;
  }
}
