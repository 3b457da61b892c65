@import "stet/look";

@palette { color: #175a8c; gray: cool }

/* Forms, dialogs and tables */
.fields { display: grid; gap: .75rem; grid-template-columns: repeat(auto-fit, minmax(6.5rem, 1fr)); align-items: start }
.form-dialog { width: 32rem }
.form-dialog > h2 { margin-block-end: 1rem }
.actions { --gap: .5rem; justify-content: end; flex-wrap: nowrap }

/* Signing in, and screens that are refused */
.refusal { max-width: 34rem; margin: 12vh auto; padding: 1rem; text-align: center }
.welcome {
  display: flex; flex-wrap: wrap; gap: 2rem 5rem; place-content: center; align-items: center;
  min-height: 100dvh; padding: 1.5rem;
  background: linear-gradient(#0b2a44, #175a8c);
}
.welcome > :first-child { max-width: 26rem; color: white; font-size: 1.2rem }
.welcome > :first-child svg { width: 3.5rem; height: 3.5rem; color: #8fd0ff }
.welcome h1 { color: inherit; font-size: 2.4rem; line-height: 1.1 }
.welcome .sign-in { margin: 0 }
.sign-in { width: 100%; max-width: 24rem; margin-inline: auto }
.signed-out { visibility: hidden }
.sign-in-again { width: 26rem; border: 0; background: none; box-shadow: none }
.sign-in-again[open] { display: grid; gap: 1rem }
.sign-in-again > .row { order: -1 }
.sign-in-again::backdrop { background: var(--background) }
fieldset[name=code] { display: contents }
