@import "stet/look";

@palette { color: #8a4b24; gray: warm }

:root {
  --radius: 0.625rem;
  --font-size: 0.9375rem;
  --crema: light-dark(#ecd2a8, #f0dcb8);
  --latte: light-dark(#b9875a, #8f6642);
  --espresso: light-dark(#5b3119, #d98f52);
  --paper: light-dark(#f6ecdc, #2e251e);
  --font-heading: "Iowan Old Style", Charter, Georgia, serif;
}

.columns { --column-width: 20rem; --gap: 1.5rem }

/* A name or an address can be one long word. It mustn't be cut short, since two may differ only at the end. */
h1, dialog h2, p, .wrap, .list small, [role=option], .field-error, .form-error { overflow-wrap: anywhere; white-space: normal }

.form-dialog { width: 28rem }
.form-dialog [role=combobox] { width: 100% }
.form-dialog [role=option] { max-width: 24rem }

.notice-page { display: grid; justify-items: center; gap: 1rem; padding: 12vh 1rem; text-align: center }
.notice-page svg, .masthead svg { width: 3rem; height: 3rem; color: var(--primary-text) }

/* Signing in */
.sign-in { width: 100%; max-width: 24rem; margin-inline: auto }
main > .sign-in { margin-top: 8vh }
.masthead { display: grid; justify-items: center; text-align: center }
.sign-in button { width: 100% }
.sign-in a { justify-self: center }
.signed-out { visibility: hidden }
.sign-in-again { width: 26rem; border: 0; background: none; box-shadow: none }
.sign-in-again[open] { display: grid; gap: 1rem }
.sign-in-again > .row { order: -1 }
.sign-in-again::backdrop { background: var(--background) }
fieldset[name=code] { display: contents }
