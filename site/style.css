@import "stet/look";
@palette { color: #5ee85a }

:root { --font-heading: "Iowan Old Style", Palatino, Georgia, serif; }

main {
  display: grid;
  grid-template: "meadow notebook" minmax(0, 1fr) "toolbar notebook" auto / minmax(0, 1fr) auto;
  height: 100dvh;
}

.toasts { --toasts-inset: auto 1rem 5rem auto; }

/* These match the colors in src/picture/tints.stet. */
.dye-green { --dye: #62ff2e; }
.dye-pink { --dye: #ff3fb4; }
.dye-blue { --dye: #2ee6ff; }
.dye-amber { --dye: #ffc21f; }
.dye-violet { --dye: #a070ff; }
.dye-red { --dye: #ff4a2e; }
