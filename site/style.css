@import "stet/look";
@import "./website.css";

@palette { color: #4f46e5 }

.hint { display: block; margin-top: 0.35rem; color: var(--muted-foreground) }

/* Signing in */
.entrance { max-width: 28rem; padding-top: 12vh }
.wordmark { display: flex; gap: 0.5rem; align-items: center; justify-content: center; font-size: 1.5rem; font-weight: 700; color: var(--primary-text) }
.sign-in { width: 100%; max-width: 24rem; margin-inline: auto }
.signed-out { visibility: hidden }
.sign-in-again { width: 26rem; border: 0; background: none; box-shadow: none }
.sign-in-again[open] { display: grid; gap: 1rem }
.sign-in-again > .row { order: -1 }
.sign-in-again::backdrop { background: var(--background) }
fieldset[name=code] { display: contents }
