.takings {
  font: 700 40px var(--font-heading);
  text-anchor: middle;
  fill: #fff;
  stroke: var(--engine-green);
  stroke-width: 8;
  paint-order: stroke;
  animation: rise 0.8s ease-out forwards;
}

@keyframes rise { to { translate: 0 -34px } }
