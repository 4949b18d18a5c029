@import "stet/look";

@palette { color: #27626e }

main {
  display: grid;
  grid-template: minmax(0, 1fr) auto / minmax(0, 1fr);
  height: 100dvh;
}

.stage { position: relative; }

canvas {
  display: block;
  width: 100%;
  height: 100%;
}
