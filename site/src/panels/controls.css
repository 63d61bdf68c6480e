.controls { display: flex; flex-wrap: wrap; gap: 8px 10px; align-items: center; justify-content: end; margin-top: 12px }
.advice { flex: 1 1 300px; display: grid; align-items: center; min-height: 2.6em; font: 1.08rem / 1.3 var(--font-heading) }
.advice.problem { color: var(--roof-red); font-weight: 700 }
.forecast { font-weight: 400; color: var(--ink) }
button { height: 46px }
.run { min-width: 180px; font-size: 1rem; font-weight: 700 }

/* The advice has room for four lines, so that the buttons stay still as it changes. */
@media (max-width: 600px) {
  .controls { margin-top: 0 }
  .advice { min-height: 5.2em }
  .run { flex: 1 }
}
