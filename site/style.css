@import "stet/look";
@palette { color: #5ee85a }

:root { --font-heading: "Iowan Old Style", Palatino, Georgia, serif; }

main {
  display: grid;
  grid-template: "meadow notebook" minmax(0, 1fr) "toolbar notebook" auto / minmax(0, 1fr) auto;
  height: 100dvh;
}
