.frame {
  overflow-x: auto;
  border-radius: 14px;
  box-shadow: 0 0 0 1px #3a2c1e33, 0 6px 18px #3a2c1e26;
}

/* On a phone the map keeps a size that fingers can use, and scrolls sideways. */
.valley {
  display: block;
  width: 100%;
  min-width: 640px;
  cursor: pointer;
  user-select: none;
  touch-action: manipulation;
  stroke-linecap: round;
  stroke-linejoin: round;
}

.swipe-hint { display: none; padding-top: 4px; font-size: 0.75rem; text-align: right }
@media (max-width: 640px) { .swipe-hint { display: block } }

.ghost-piece path { fill: none; stroke: #fff; stroke-width: 2.2 }
.to-lay rect { fill: #14604f99 }
.to-lift rect { fill: #ffd75e55; stroke: #fff; stroke-width: 2 }
.to-lift circle { fill: #ad650c }
.refused rect { fill: #b3301f55; stroke: #fffa; stroke-width: 1.5; stroke-dasharray: 4 5 }

/* The cursor shows the keyboard's focus, in place of an outline round the whole map. */
.valley { outline: none }
.valley :global(.cursor) { fill: none; stroke: none; stroke-width: 4; stroke-dasharray: 7 7.1 }
.valley:focus-visible :global(.cursor), .valley:focus :global(.cursor.in-use) { stroke: #1c2f7a }
