@import "stet/look";

/* Ink blue on warm paper. The build works out the page's other colors from these. */
@palette { color: #24508f; gray: warm }

:root { --font-heading: Charter, "Bitstream Charter", "Iowan Old Style", Georgia, serif }

/* Signing in */
.lobby { padding-top: 10vh }
.emblem { width: 2.5rem; height: 2.5rem; color: var(--primary-text) }
.sign-in { width: 100%; max-width: 24rem; margin-inline: auto }
.signed-out { visibility: hidden }
.sign-in-again { width: 26rem; border: 0; background: none; box-shadow: none }
.sign-in-again[open] { display: grid; gap: 1rem }
.sign-in-again > .row { order: -1 }
.sign-in-again::backdrop { background: var(--background) }
.password { max-width: 26rem }

/* The frame */
.me { display: flex; align-items: center; gap: 0.5rem; color: inherit; text-decoration: none; line-height: 1.2 }
.me small { display: block }
.aside { align-self: start }
.buttons { --gap: 0.375rem }
.person { flex-wrap: wrap }
.person p { --gap: 0.5rem }

/* Files */
.reference { font-family: ui-monospace, "SF Mono", "DejaVu Sans Mono", monospace; font-size: 0.95em; font-weight: 600 }
textarea.reference { min-height: 8rem; font-weight: 400 }
.when { color: var(--muted-foreground); font-variant-numeric: tabular-nums; white-space: nowrap }
