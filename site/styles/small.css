/*
On a narrow screen the page scrolls. Whatever changes its height goes below the plan, so that the
plan never moves under a finger.
*/
@media screen and (max-width: 60rem) {
  .app { display: flex; flex-direction: column; height: auto }
  .bench, .findings { display: contents }
  .findings > * { margin: 0.75rem }

  .top { order: -5; gap: 0; padding-inline: 0.75rem }
  .toolbox { order: -4; position: static; display: flex; border-radius: 0; box-shadow: none }
  .plan { order: -3; flex: none; height: min(26rem, 75vw) }
  .workbar { order: -2 }
  .verdict, .findings > .alert { order: -1 }

  .toolbox button { flex: 1 }
  .inspector { flex-wrap: wrap; padding-block: 0.3rem }
  .inspector label, .inspector label.name { flex-grow: 1 }
  .inspector .hint { flex-basis: 100% }
}

@media screen and (max-width: 30rem) {
  .top h1 { margin-left: 0; font-size: 1.1rem; line-height: 1; white-space: normal }
  .top img { display: none }
}

@media screen {
  .ranking .whole, .design .on-paper { display: none }
}

@media print {
  /* An open dialog would otherwise be printed in place of the page. */
  .app dialog, .ranking:has(.whole) > :not(h2, .whole) { display: none }
  .design :is(.figures:not(.on-paper), details, button) { display: none }
  .app { display: block; height: auto }
  .top button, .workbar, .toolbox, .plan button, .playback, .scale-bar, .verdict button, .selection, .handle { display: none }
  .plan { flex: none; height: 9cm }
  .section svg { max-width: 100% }
  .findings { overflow: visible; border: 0; > :not(:has(.whole), .design), .bund { break-inside: avoid } }
  .design :is(h2, .figures) { break-after: avoid }
  .plan, .verdict, .ledger, .design { print-color-adjust: exact }
}
