@import "stet/look";

/* The build works out the page's colors from this one. `stet doc PAGE-PARTS.look` has the other settings, and the classes. */
@palette { color: #7a3b8f; gray: warm }

.sign-in { width: 100%; max-width: 24rem; margin-inline: auto }
.signed-out { visibility: hidden }
.sign-in-again { width: 26rem; border: 0; background: none; box-shadow: none }
.sign-in-again[open] { display: grid; gap: 1rem }
.sign-in-again > .row { order: -1 }
.sign-in-again::backdrop { background: var(--background) }
fieldset[name=code] { display: contents }

.account { flex-wrap: nowrap; justify-content: space-between }
.account > a { display: flex; align-items: center; gap: 0.5rem; min-width: 0; color: inherit; text-decoration: none }
.account .wide-only { overflow: hidden; text-overflow: ellipsis; white-space: nowrap }
.unread { background: var(--primary); color: var(--primary-foreground) }
.short-form { max-width: 28rem }

.with-aside { display: grid; grid-template-columns: minmax(0, 1fr); gap: 2rem; align-items: start }

@media (width >= 72rem) {
  .with-aside { grid-template-columns: minmax(0, 1fr) 20rem }
}

/* A choice's number in a ranking. */
.rank {
  display: inline-grid; flex: none; place-items: center; width: 1.6rem; height: 1.6rem;
  border-radius: 50%; font-size: 0.85em; font-weight: 700;
  background: color-mix(in oklab, var(--primary) 14%, transparent); color: var(--primary-text);
}

.class-dialog { width: 36rem }
.fields { display: grid; grid-template-columns: repeat(auto-fit, minmax(8.5rem, 1fr)); gap: 1rem }

.roster-heading { overflow-wrap: anywhere }
.row-link { font-weight: 600; color: var(--primary-text) }
.person { display: inline-flex; align-items: center; gap: 0.6rem; vertical-align: middle }

/* Anywhere but on a phone, what doesn't fit a roster's column goes on more lines. */
@media (width >= 40rem) {
  .roster td { white-space: normal; overflow-wrap: anywhere }
  .roster th button { height: auto; white-space: normal; text-align: start }
  .roster .person { display: flex }
  .roster .name-and-mark { display: flex; flex-wrap: wrap; align-items: center; gap: 0.15rem 0.6rem }
}

/* A narrower window has cards in place of columns. The name gets whatever the others leave. */
@media print, (width > 48rem) {
  .roster table { min-width: 0 }
  .roster :is(th, td):not(:first-child) { padding-inline-start: 0.5rem }
  .roster :is(th, td):not(:last-child) { padding-inline-end: 0.5rem }
  .roster th.numeric { width: 3.5rem }
  .roster th:nth-last-child(3) { width: 17% }
  .roster th:nth-last-child(-n + 2) { width: 22% }
}

/* Beside the side bar, a tablet needs the room for the names. */
@media (48rem < width < 64rem) {
  .roster .avatar { display: none }
}

/* On a phone, a person on a roster takes two lines at most, so what doesn't fit is cut short. */
@media (width < 40rem) {
  .roster tr:has(.who) {
    display: grid; grid-template: "turn who choice" "turn elsewhere elsewhere" / auto minmax(0, 1fr) auto;
    gap: 0; align-items: baseline; height: auto; padding-block: 0.4rem;
  }
  .roster :is(.turn, .who, .choice, .wrap) { display: flex; align-items: baseline; gap: 0.35rem; min-width: 0; width: 100%; margin: 0; padding-block: 0; white-space: nowrap }
  .roster :is(.choice, .wrap)::before { flex: none; margin: 0; font-size: inherit }
  .roster .who::before, .roster .wrap:has(.elsewhere:empty)::before { display: none }
  .roster .turn { grid-area: turn; padding-inline-end: 0.75rem }
  .roster .who { grid-area: who; font-weight: 600 }
  .roster .choice { grid-area: choice; padding-inline-start: 0.5rem }
  .roster .wrap { grid-area: elsewhere }
  .roster :is(.choice, .wrap) { font-size: 0.85em; color: var(--muted-foreground) }
  .roster .person { min-width: 0 }
  .roster .person > :first-child { display: none }
  .roster :is(.name, .elsewhere) { overflow: hidden; text-overflow: ellipsis }
  .roster .name-and-mark { display: contents }
  .roster .badge { flex: none }
}

@media print {
  .screen-only { display: none }
}
