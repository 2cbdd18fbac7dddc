@import "stet/look";

/* Delft blue on warm paper, with the serif of a museum's wall labels. */
@palette { color: #1f4596; gray: warm }

:root {
  --font-heading: "Iowan Old Style", "Palatino Linotype", Palatino, Georgia, serif;
  --free: light-dark(#2b8a57, #55c08a);
  --uncertain: light-dark(#dc9a1f, #e6b04b);
  --protected: light-dark(#2f56a8, #84a6ee);
}

.me { display: flex; align-items: center; gap: .6rem; color: inherit; text-decoration: none }
.me small, .titled small { display: block; color: var(--muted-foreground); font-weight: 400 }
.titled strong { font-weight: 600 }
.titled a { color: inherit; text-decoration: none }
.release { display: flex; align-items: center; gap: .75rem; width: clamp(13rem, 25vw, 22rem) }
.years { width: 6.5rem; font-variant-numeric: tabular-nums }
.field { display: grid; gap: .3rem; align-content: start }
blockquote {
  margin: 0;
  padding: .1rem .8rem;
  border-left: 3px solid var(--border);
  white-space: pre-wrap;
  overflow-wrap: anywhere;
}
figure { display: grid; gap: .3rem; margin: 0 }
figcaption:not(.danger), .figures dt { color: var(--muted-foreground) }
.figures { display: flex; flex-wrap: wrap; gap: 1rem 3rem }
.figures dd { margin: 0; font: 2rem/1.25 var(--font-heading) }
.description { white-space: pre-wrap; overflow-wrap: anywhere }
.alert { max-width: none }
.pair { display: grid; grid-template-columns: 1fr 1fr; gap: 1rem }
.row:empty, hgroup > p:empty { display: none }
.long-form { max-width: 48rem; --column-width: 10rem }
.short-form { max-width: 36rem }

.sign-in { width: 100%; max-width: 24rem; margin-inline: auto }
.signed-out { visibility: hidden }
.sign-in-again { width: 26rem; border: 0; background: none; box-shadow: none }
.sign-in-again[open] { display: grid; gap: 1rem }
.sign-in-again > .row { order: -1 }
.sign-in-again::backdrop { background: var(--background) }
