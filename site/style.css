@import "stet/look";

/* The build works out the page's colors from this one. `stet doc PAGE-PARTS.look` has the other settings, and the classes. */
@palette { color: #7a3b8f; gray: warm }

.sign-in { width: 100%; max-width: 24rem; margin-inline: auto }
.signed-out { visibility: hidden }
.sign-in-again { width: 26rem; border: 0; background: none; box-shadow: none }
.sign-in-again[open] { display: grid; gap: 1rem }
.sign-in-again > .row { order: -1 }
.sign-in-again::backdrop { background: var(--background) }
fieldset[name=code] { display: contents }

.account { flex-wrap: nowrap; justify-content: space-between }
.account > a { display: flex; align-items: center; gap: 0.5rem; min-width: 0; color: inherit; text-decoration: none }
.account .wide-only { overflow: hidden; text-overflow: ellipsis; white-space: nowrap }
.unread { background: var(--primary); color: var(--primary-foreground) }
.short-form { max-width: 28rem }

.with-aside { display: grid; grid-template-columns: minmax(0, 1fr); gap: 2rem; align-items: start }

@media (width >= 72rem) {
  .with-aside { grid-template-columns: minmax(0, 1fr) 20rem }
}

/* A choice's number in a ranking. */
.rank {
  display: inline-grid; flex: none; place-items: center; width: 1.6rem; height: 1.6rem;
  border-radius: 50%; font-size: 0.85em; font-weight: 700;
  background: color-mix(in oklab, var(--primary) 14%, transparent); color: var(--primary-text);
}

.class-dialog { width: 36rem }
.fields { display: grid; grid-template-columns: repeat(auto-fit, minmax(8.5rem, 1fr)); gap: 1rem }

.row-link { font-weight: 600; color: var(--primary-text) }
.person { display: inline-flex; align-items: center; gap: 0.6rem; vertical-align: middle }
