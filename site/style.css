@import "stet/look";

@palette { color: #175a8c; gray: cool }

:root {
  --walked: light-dark(#2f8557, #3c9a69);
  --unseen: light-dark(#e9a93a, #b9822a);
  --unseen-stripe: light-dark(#fdeec6, #4a3716);
  --water: light-dark(#cfe6f7, #173a56);
}

/* Severities. Whatever is inside one of these takes its colors. */
.minor { --tone: light-dark(#51688a, #9db4d6); --on-tone: light-dark(white, #0d1a2b) }
.serious { --tone: light-dark(#b8500a, #ffa35c); --on-tone: light-dark(white, #2b1300) }
.critical { --tone: light-dark(#b3122b, #ff7d8c); --on-tone: light-dark(white, #30040a) }
.closed { --tone: var(--muted); --on-tone: var(--muted-foreground) }
.badge.severity { background: color-mix(in srgb, var(--tone) 14%, transparent); color: var(--tone) }
.spot-number {
  display: inline-flex; flex: none; align-items: center; justify-content: center;
  min-width: 1.8rem; height: 1.8rem; padding-inline: .4rem; border-radius: 1rem;
  background: var(--tone); color: var(--on-tone); font-size: .85rem; font-weight: 700;
}

.halves { --column-width: 26rem }
.halves form, .due-notice, .waiting { max-width: none }
.stats.three { grid-template-columns: repeat(3, 1fr) }

/* Lists of spots and sections */
.row-title { color: inherit; font-weight: 600; text-decoration: none }
.row-title:hover { text-decoration: underline }
.tags { display: flex; flex-wrap: wrap; align-items: center; gap: .25rem .5rem }
.spots > li { position: relative; flex-wrap: nowrap; padding-inline: .6rem }
.spots > li > div { flex: 1; min-width: 0; display: grid; gap: .2rem }
.spots .row-title::after { content: ""; position: absolute; inset: 0 }
.spots .due { flex: none; color: var(--muted-foreground); font-size: .9rem; text-align: end }
.spots .overdue { background: color-mix(in srgb, var(--destructive) 8%, transparent) }
.spots .overdue .due { color: var(--destructive); font-weight: 650 }
.list > .section-row { display: grid; align-items: center; grid-template-columns: 1fr 13rem 6rem; gap: .5rem 1rem }
.hold-buttons { display: grid; justify-self: end; gap: .25rem }
/* Those buttons are on the right, so their dialogs' are on the left, where no second tap can go from one to the other. */
.confirm-buttons, .give-form > footer { justify-content: start }
.give-form > footer > button { flex: none }
.mini-band { position: relative; height: .45rem; margin-block: .3rem; overflow: hidden; border-radius: 3px }
.holder { display: flex; align-self: center; align-items: center; gap: .5rem }
.holder > div { display: grid; line-height: 1.3 }
.holder small { color: var(--muted-foreground) }
.own-section {
  display: flex; flex-wrap: wrap; align-items: center; gap: .5rem .75rem;
  padding: .7rem 1rem; border-radius: var(--radius); background: var(--water);
}
.own-section :is(.button, button) { background: var(--card) }
.silence { display: grid; gap: .4rem; max-width: none }
.silence h2 { display: flex; align-items: center; gap: .5rem; margin: 0; color: inherit; font-size: 1rem }
.silence ul { display: grid; gap: .4rem; margin: 0; padding: 0; list-style: none }
.silence li { display: flex; align-items: center; gap: .5rem; margin: 0 }
.silence p { flex: 1; min-width: 0; max-width: none; margin: 0; overflow-wrap: anywhere }
.own-section > p { flex: 1 1 12rem; margin: 0 }

@media (max-width: 48rem) {
  .list > .section-row { grid-template-columns: 1fr auto }
  .section-row > :first-child { grid-column: 1 / -1 }

  /* Smaller figures leave the first rechecks in sight. */
  .stats { gap: .6rem 1rem }
  .stats > div { padding-top: .4rem }
  .stats dt + dd { font-size: 1.35rem }
  .figures dd + dd { display: none }
}

/* A spot's history, as a line with a dot for each entry */
.history { margin: 0; padding: 0; list-style: none }
.history > li { position: relative; margin: 0 0 0 .4rem; padding: 0 0 1.1rem 1.3rem; border-left: 2px solid var(--border) }
.history > li:last-child { border-color: transparent }
.history > li::before {
  content: ""; position: absolute; top: .3rem; left: calc(-.45rem - 1px); width: .9rem; height: .9rem;
  border-radius: 50%; background: var(--tone, var(--muted-foreground));
}
.note, .radio-note { margin-block: .2rem; white-space: pre-wrap; overflow-wrap: anywhere }
.radio-note { color: var(--muted-foreground); font-size: .9rem }
.photo { display: block; margin-block: .3rem; color: var(--primary-text); text-decoration: underline }
.photo > img { width: 12rem; height: 8rem; background: var(--muted); border-radius: var(--radius); object-fit: cover }
.photo-dialog { width: 60rem }
.photo-frame { height: 68dvh }
.photo-dialog > .row { margin-top: .75rem }

/* Choices are large, since they're made outdoors, with cold hands. */
.choices { display: grid; gap: .5rem; grid-template-columns: 1fr 1fr }
.choices.stacked { grid-template-columns: 1fr }
.choice {
  display: flex; align-items: start; gap: .6rem; padding: .75rem;
  border: 1px solid var(--input); border-radius: var(--radius); cursor: pointer;
}
.choice > span { display: grid; gap: .15rem }
.choice small { color: var(--muted-foreground) }
.choice strong { color: var(--tone, inherit) }
.choice:has(:checked) {
  --chosen: var(--tone, var(--primary));
  border-color: var(--chosen); box-shadow: 0 0 0 1px var(--chosen);
  background: color-mix(in srgb, var(--chosen) 8%, transparent);
}
.report-form > p { max-width: none; margin: 0 }
.report-form { width: 100%; max-width: 40rem; margin-inline: auto }

/* Forms, dialogs and tables */
.fields { display: grid; gap: .75rem; grid-template-columns: repeat(auto-fit, minmax(6.5rem, 1fr)); align-items: start }
.own-time-form { display: flex; flex-wrap: wrap; gap: .5rem; max-width: none }
.own-time-form > div:first-child { display: contents }
.own-time-form > button { align-self: end }
.own-time-form label { width: 9rem }
.own-time-form :is(p, .field-error, .form-error) { order: 1; flex-basis: 100%; max-width: none; margin: 0 }
.form-dialog { width: 32rem }
.form-dialog > h2 { margin-block-end: 1rem }
.actions { --gap: .5rem; justify-content: end; flex-wrap: nowrap }

/* Signing in, and screens that are refused */
.refusal { max-width: 34rem; margin: 12vh auto; padding: 1rem; text-align: center }
.welcome {
  display: flex; flex-wrap: wrap; gap: 2rem 5rem; place-content: center; align-items: center;
  min-height: 100dvh; padding: 1.5rem;
  background: linear-gradient(#0b2a44, #175a8c);
}
.welcome > :first-child { max-width: 26rem; color: white; font-size: 1.2rem }
.welcome > :first-child svg { width: 3.5rem; height: 3.5rem; color: #8fd0ff }
.welcome h1 { color: inherit; font-size: 2.4rem; line-height: 1.1 }
.welcome .sign-in { margin: 0 }
.sign-in { width: 100%; max-width: 24rem; margin-inline: auto }
.signed-out { visibility: hidden }
.sign-in-again { width: 26rem; border: 0; background: none; box-shadow: none }
.sign-in-again[open] { display: grid; gap: 1rem }
.sign-in-again > .row { order: -1 }
.sign-in-again::backdrop { background: var(--background) }
fieldset[name=code] { display: contents }
