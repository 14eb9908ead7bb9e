@import "stet/look";

/* Ink blue on warm paper. The build works out the page's other colors from these. */
@palette { color: #24508f; gray: warm }

:root { --font-heading: Charter, "Bitstream Charter", "Iowan Old Style", Georgia, serif }

/* Signing in */
.lobby { max-width: 30rem; margin: 8vh auto; padding-inline: 1rem }
.refusal { max-width: 30rem; margin: 10vh auto; padding-inline: 1rem }
.emblem { width: 2.5rem; height: 2.5rem; color: var(--primary-text) }
.sign-in { width: 100%; max-width: 24rem; margin-inline: auto }
.signed-out { visibility: hidden }
.sign-in-again { width: 26rem; border: 0; background: none; box-shadow: none }
.sign-in-again[open] { display: grid; gap: 1rem }
.sign-in-again > .row { order: -1 }
.sign-in-again::backdrop { background: var(--background) }
.password { max-width: 26rem }

/* The frame */
.me { display: flex; align-items: center; gap: 0.5rem; color: inherit; text-decoration: none; line-height: 1.2 }
.me small { display: block }
main > .stats + * { margin-top: 2rem }
main > .alert { max-width: none; margin-bottom: 1.5rem }
.aside { align-self: start }
.buttons { --gap: 0.375rem }
.person { flex-wrap: wrap }
.person > div { flex: 1 1 11rem }
.person .buttons { margin-inline-start: auto }
.person p { --gap: 0.5rem }

/* Files */
.reference { font-family: ui-monospace, "SF Mono", "DejaVu Sans Mono", monospace; font-weight: 600 }
textarea.reference { min-height: 8rem; font-weight: 400 }
.when { color: var(--muted-foreground); font-variant-numeric: tabular-nums; white-space: nowrap }
/* A typed reason may be one long word. Only `no-print` keeps it off paper. */
.reason { overflow-wrap: anywhere }

/* An officer's open files are drawn as manila folders. */
.find { max-width: 20rem }
.folders { display: grid; grid-template-columns: repeat(auto-fill, minmax(min(16rem, 100%), 1fr)); gap: 1.75rem 1rem; padding: 0.75rem 0 0; list-style: none; outline: 0 }
.folder {
  --paper: color-mix(in srgb, #e0b040 16%, var(--card));
  --edge: color-mix(in srgb, #c99a30 42%, var(--card));
  position: relative; display: flex; flex-direction: column; gap: 0.25rem; margin: 0; padding: 1rem;
  background: var(--paper); border: 1px solid var(--edge); border-radius: 0 var(--radius) var(--radius);
}
.folder::before {
  content: ""; position: absolute; inset: auto auto 100% -1px; width: 5.5rem; height: 0.7rem;
  background: var(--paper); border: 1px solid var(--edge); border-bottom: 0; border-radius: 0.4rem 0.7rem 0 0;
}
.folder h2 { font-size: 1.15rem; overflow-wrap: anywhere }
.folder button:not(.ghost) { background: var(--card); border: 1px solid var(--edge) }
.folder q { font-style: italic }
.folder .buttons { margin-top: auto; padding-top: 0.75rem }

/* The turn */
.waiting > div { display: grid; gap: 0.25rem }
.upcoming { display: flex; gap: 0.5rem; padding: 0; list-style: none; overflow-x: auto }
.upcoming li {
  flex: 1 0 6.5rem; display: grid; justify-items: center; align-content: start; gap: 0.375rem; margin: 0; padding: 0.625rem 0.375rem;
  border: 1px solid var(--border); border-radius: var(--radius); font-size: 0.875rem; line-height: 1.2; text-align: center;
}
.upcoming small { color: var(--muted-foreground) }
.upcoming li:first-child { background: var(--primary); border-color: var(--primary); color: var(--primary-foreground); font-weight: 600 }
.upcoming li:first-child small { color: inherit }
.upcoming .name { overflow-wrap: anywhere }
.who { display: inline-flex; align-items: center; gap: 0.625rem }
.availability { display: grid; justify-items: start }
.availability button { margin-top: 0.25rem }
.tally { display: inline-grid; grid-template-columns: 4ch 5rem; align-items: center; gap: 0.5rem }
.tally strong { text-align: end; font-variant-numeric: tabular-nums }
.total { display: inline-grid }
.total small { white-space: nowrap }
.bar { display: flex; height: 0.625rem; border-radius: 1rem; background: var(--muted); overflow: hidden }
.bar .done { background: var(--primary) }
.bar .open { background: var(--primary); opacity: 0.4 }
@media (min-width: 48rem) { .roster td { padding-block: 0.5rem } }
@media (max-width: 66rem) {
  .tally { display: inline-flex }
  .tally strong { min-width: 3ch; text-align: start }
  .bar { display: none }
  .roster .status { white-space: normal }
}
.roster .buttons { flex-wrap: nowrap; justify-content: end }
@media (48rem <= width <= 66rem) {
  .roster :is(th, td) { min-width: 0; padding-inline: 0.375rem }
  .roster .buttons { flex-wrap: wrap }
}

/* The record */
.timeline { display: grid; max-width: 50rem; padding: 0; list-style: none }
.happening { position: relative; display: grid; grid-template-columns: 2rem minmax(0, 1fr); gap: 0.875rem; margin: 0; padding-bottom: 1.5rem; break-inside: avoid }
.happening:not(:last-child)::before { content: ""; position: absolute; inset: 2rem auto 0 calc(1rem - 1px); width: 2px; background: var(--border) }
.happening > div { display: grid; grid-template-columns: minmax(0, 1fr); gap: 0.375rem; padding-top: 0.25rem }
.happening p { max-width: none; margin: 0 }
.happening .row { gap: 0 0.75rem; align-items: baseline }
.happening .headline { flex-grow: 1 }
.happening .when { font-size: 0.875rem }
.happening q { font-style: italic }
.mark { display: grid; place-items: center; width: 2rem; height: 2rem; border-radius: 50%; background: var(--muted); color: var(--muted-foreground) }
.dealt > .mark { background: var(--primary); color: var(--primary-foreground) }
:is(.stepped_aside, .left_waiting, .taken_back, .handed_over, .reopened) > .mark { background: color-mix(in srgb, var(--warning) 20%, var(--background)); color: var(--foreground) }
.finished > .mark { background: color-mix(in srgb, var(--success) 20%, var(--background)); color: var(--foreground) }
.standings tr:has(.chosen) { --row-background: color-mix(in srgb, var(--primary) 10%, var(--background)); font-weight: 600 }
@media (max-width: 48rem) { .standings :is(th, td) { min-width: 0; padding-inline: 0.375rem } }
.absence { display: block }

/* On paper */
@media print { .no-print { display: none } }
@media not print { .print-only { display: none } }
