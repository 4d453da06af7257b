@import "stet/look";

@palette { color: #8a4b24; gray: warm }

:root {
  --radius: 0.75rem;
  --crema: light-dark(#ecd2a8, #f0dcb8);
  --latte: light-dark(#b9875a, #8f6642);
  --espresso: light-dark(#5b3119, #d98f52);
  --paper: light-dark(#f6ecdc, #2e251e);
  --font-heading: "Iowan Old Style", Charter, Georgia, serif;
}

.form-dialog { width: 28rem }

/* Signing in */
.sign-in { width: 100%; max-width: 24rem; margin-inline: auto }
main > .sign-in { margin-top: 8vh }
.masthead { display: grid; justify-items: center; text-align: center }
.masthead svg { width: 3rem; height: 3rem; color: var(--primary-text) }
.signed-out { visibility: hidden }
.sign-in-again { width: 26rem; border: 0; background: none; box-shadow: none }
.sign-in-again[open] { display: grid; gap: 1rem }
.sign-in-again > .row { order: -1 }
.sign-in-again::backdrop { background: var(--background) }
fieldset[name=code] { display: contents }
