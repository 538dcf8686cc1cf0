/* On a narrow screen the page scrolls, and the verdict comes first. */
@media screen and (max-width: 60rem) {
  .app { display: flex; flex-direction: column; height: auto }
  .top { order: -3; padding-inline: 0.75rem; gap: 0 }
  .findings { display: contents; > * { margin: 0.75rem } }
  .verdict, .findings > .alert { order: -2 }
  .plan { flex: none; height: min(26rem, 80vw + 3rem) }

  /* The fields go below the plan, so that it doesn't move when they appear. */
  .plan { order: -1 }
  .toolbox { position: static; display: flex; order: -2; border-radius: 0; box-shadow: 0 -1px var(--border) }
  .toolbox button { flex: 1 }
  .inspector { flex-wrap: wrap; padding-block: 0.3rem; label { flex: 1 1 5rem } .hint { flex-basis: 100% } }
}

@media screen and (max-width: 30rem) {
  .top h1 { margin-left: 0; font-size: 1.1rem }
  .top img { display: none }
}

@media print {
  .app { display: block; height: auto }
  .top button, .workbar, .toolbox, .plan button, .playback, .verdict button, .selection, .handle { display: none }
  .plan { height: 9cm }
  .findings { overflow: visible; border: 0; > * { break-inside: avoid } }
  .plan, .verdict, .ledger { print-color-adjust: exact }
}
