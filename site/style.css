@import "stet/look";

@palette { color: #f0b440; gray: warm }

main {
  display: grid;
  grid-template-columns: minmax(0, 1fr) 23rem;
  height: 100dvh;
}

canvas {
  width: 100%;
  height: 100%;
  min-height: 0;
}
