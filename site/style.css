@import "stet/look";

/* The frame is a quiet slate, so that color can mean that something is out. */
@palette { color: #274c69 }

:root {
  --water: light-dark(#0b6fc2, #62b4f7);
  --heat: light-dark(#c8480c, #fb9555);
  --support: light-dark(#6b4fbb, #b7a3f5);
  --both: light-dark(#9c1c5c, #f27db6);
}

.water { --service: var(--water) }
.heat { --service: var(--heat) }
.support { --service: var(--support) }
.both { --service: var(--both) }
.service-icon { display: inline-flex; color: var(--service) }
.service-label { display: inline-flex; align-items: center; gap: .375rem; vertical-align: top }

/* The frame */
.account { justify-content: space-between; flex-wrap: nowrap; gap: .25rem }
.account a { display: flex; align-items: center; gap: .5rem; min-width: 0; color: inherit; text-decoration: none; line-height: 1.2 }
.account small { display: block }
.account button { flex: none }
.shell:not(.side) .account { gap: 1rem }
@media (max-width: 48rem) {
  .shell > header > nav { overflow-x: auto }
  .shell > header > nav > a { flex: 1 0 auto; padding-inline: .25rem; font-size: .6875rem }
}

.refusal { display: grid; justify-items: center; gap: 1rem; padding: 20dvh 1rem; text-align: center }

/* Forms */
.field { display: grid; gap: .25rem; align-content: start }
.field input { width: 100% }
.field-pair { display: grid; grid-template-columns: repeat(auto-fit, minmax(12rem, 1fr)); gap: 1rem }
.form-dialog { width: 32rem }
.form-dialog > h2 { margin-bottom: 1rem }
.columns.top { align-items: start }
.short-form { max-width: 28rem }

/* Signing in */
.lobby { display: grid; grid-template-columns: repeat(auto-fit, minmax(min(22rem, 100%), 1fr)); min-height: 100dvh }
.lobby > aside { display: grid; align-content: center; gap: 1rem; padding: clamp(1.5rem, 6vw, 6rem); background: #16293a; color: #e8eff5 }
.lobby > aside > * { margin: 0 }
.lobby > aside > svg { width: 3rem; height: 3rem; color: #f5c969 }
.lobby > aside h2 { font-size: 2.25rem; color: inherit }
.lobby > aside p { max-width: 26rem; font-size: 1.125rem }
.lobby > main { place-self: center; width: min(27rem, 100%); padding: 1.5rem }
.sign-in { width: 100%; max-width: 24rem; margin-inline: auto }
.sign-in button { width: 100% }
.signed-out { visibility: hidden }
.sign-in-again { width: 26rem; border: 0; background: none; box-shadow: none }
.sign-in-again[open] { display: grid; gap: 1rem }
.sign-in-again > .row { order: -1 }
.sign-in-again::backdrop { background: var(--background) }
fieldset[name=code] { display: contents }
