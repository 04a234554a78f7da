@import "stet/look";

@palette { color: #5b46c9 }

:root {
  --font-size: 0.9375rem;
  --radius: 0.7rem;
  --font-heading: "Iowan Old Style", Charter, "Bitstream Charter", Georgia, serif;
}

/* Cheap is blue and dear is red everywhere, with the milder opinions in lighter shades. */
.opinion-suspicious, .verdict-too_cheap { --tone: light-dark(#2563c9, #6ea2f7) }
.opinion-bargain { --tone: light-dark(#1f9bc0, #6fd3ee) }
.opinion-expensive { --tone: light-dark(#d98511, #f5b95a) }
.opinion-out_of_question, .verdict-too_expensive { --tone: light-dark(#cc3a4b, #f67f8b) }
.verdict-acceptable { --tone: light-dark(#17875c, #55cf9c) }

.shell { background: linear-gradient(var(--selected), var(--background) 18rem) }
h1 { font-size: 2.1rem }
h1, h2, h3, p { overflow-wrap: anywhere }
.eyebrow { color: var(--primary-text); font-size: 0.8rem; font-weight: 600; letter-spacing: 0.06em; text-transform: uppercase }

.byline { margin-top: 0.4rem }
.intro { max-width: 46rem; margin-bottom: 0.5rem; padding-inline-start: 1rem; border-inline-start: 3px solid var(--ring); white-space: pre-line }
.add-ons { display: grid; gap: 0.75rem; padding: 0; list-style: none }
.add-on-row { display: flex; flex: 1; flex-wrap: wrap; gap: 0.5rem; align-items: start; justify-content: end; min-width: 0; padding: 0.5rem }
.toned { background: color-mix(in srgb, var(--tone) 18%, transparent) }
.invitation { width: 100%; max-width: 34rem; margin-inline: auto }
.full-width { max-width: none }
.roomy { gap: 1.5rem }
.person { display: inline-flex; gap: 0.6rem; align-items: center }
.person b { font-weight: 500 }
.field-and-button { align-items: start }
.field-and-button > :first-child { flex: 1 1 12rem }

.sign-in { width: 100%; max-width: 24rem; margin-inline: auto }
.signed-out { visibility: hidden }
.sign-in-again { width: 26rem; border: 0; background: none; box-shadow: none }
.sign-in-again[open] { display: grid; gap: 1rem }
.sign-in-again > .row { order: -1 }
.sign-in-again::backdrop { background: var(--background) }
fieldset[name=code] { display: contents }
