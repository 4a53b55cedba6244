hgroup { display: grid; justify-items: center; gap: 0.5rem; max-width: 24rem; margin: 6vh auto 1.5rem; text-align: center }
.logo { display: grid; place-items: center; width: 3rem; height: 3rem; border-radius: 0.8rem; font-size: 1.6rem; background: var(--primary); color: var(--primary-foreground) }
