@import "stet/look";

/* The green of a painted shop front, with brass fittings and the gray of kraft paper. */
@palette { color: #24614a; gray: warm }

:root {
  --radius: 6px;
  --font-size: 15px;
  --font-heading: Rockwell, "Roboto Slab", "Bitstream Charter", Charter, Georgia, serif;
  --shop-front: #173b2e;
  --brass: #e9b949;
}

/* The frame */
.shell > header { border-block-end: 3px solid var(--brass) }
.shell > header, .shell > header nav { background: var(--shop-front) }
.shell > header nav a { color: #cfe0d7 }
.shell > header nav a:is([aria-current], :hover) { background: #ffffff1f; color: #fff }
.shell > header nav [aria-current] svg { color: var(--brass) }
.brand { font-family: var(--font-heading); font-size: 1.15rem; font-weight: 700 }
.brand svg { color: var(--brass) }
.whoami { overflow: hidden; max-width: 36vw; color: inherit; text-decoration: none; text-overflow: ellipsis; white-space: nowrap }
.back { display: inline-flex; align-items: center; gap: 0.35rem; text-decoration: none }
.form-dialog { width: 32rem }
.picker { display: grid; gap: 0.35rem }

/* This keeps whatever is scrolled to clear of the bar at the top: a post, or a list's first row. */
.shell > main [id] { scroll-margin-top: 4.5rem }

/* A name can be wider than its box, and have no space to break at. */
.card, hgroup, dialog, .toast { overflow-wrap: anywhere }

/* A toast of withdrawn invitations can be long, and stays until it's dismissed. */
.toast { align-items: start; max-height: 40dvh; overflow-y: auto }

.with-aside { display: grid; margin-top: 1.5rem; grid-template-columns: minmax(0, 1fr) 18rem; gap: 2rem; align-items: start }
.with-aside > aside h2 { font-size: 1.05rem }
.thread-heading { display: flex; margin-bottom: 1.5rem; align-items: start; gap: 1rem }
.badge.unread { background: var(--brass); color: #33260a; font-weight: 600 }
.reading-width { max-width: 46rem }
.plain-list { display: grid; gap: 0.6rem; padding: 0; list-style: none }
.plain-list:empty { display: none }
.plain-list li { display: flex; gap: 0.6rem; margin: 0 }
.plain-list svg { flex: none; margin-top: 0.2em; color: var(--muted-foreground) }

@media (width < 56rem) {
  .with-aside { grid-template-columns: minmax(0, 1fr) }
  .toasts { --toasts-inset: auto 1rem 4.5rem auto }  /* clear of the nav */
}

/* Each topic has a color, like the signs over a store's aisles. */
.tile {
  display: grid;
  flex: none;
  place-items: center;
  width: 2.6rem;
  height: 2.6rem;
  border-radius: var(--radius);
  background: color-mix(in oklab, oklch(65% 0.16 var(--hue)) 20%, var(--card));
  color: color-mix(in oklab, oklch(65% 0.16 var(--hue)) 65%, var(--foreground));
}
.tile svg { width: 1.3rem; height: 1.3rem }
.tile-staffing { --hue: 250 }
.tile-displays { --hue: 85 }
.tile-slow_stock { --hue: 45 }
.tile-suppliers { --hue: 160 }
.tile-marketing { --hue: 350 }
.tile-back_office { --hue: 300 }

/* Signing in */
.welcome { display: grid; grid-template-columns: repeat(auto-fit, minmax(min(24rem, 100%), 1fr)); min-height: 100dvh }
.welcome > section { display: grid; align-content: center; gap: 1.5rem; padding: clamp(1.5rem, 5vw, 5rem) }
.pitch {
  /* A sheet of pegboard. */
  background: radial-gradient(#0000004d 2.5px, transparent 3px) 0 0 / 30px 30px, var(--shop-front);
  color: #fff;
}
.pitch .brand { display: flex; align-items: center; gap: 0.5rem; color: var(--brass) }
.pitch h1 { margin: 0; font-size: clamp(1.8rem, 4vw, 3rem); line-height: 1.12 }
.pitch ul { display: grid; gap: 0.9rem; padding: 0; list-style: none; font-size: 1.05rem }
.pitch li { display: flex; gap: 0.75rem; margin: 0 }
.pitch li svg { flex: none; margin-top: 0.2em; color: var(--brass) }
.sign-in { width: 100%; max-width: 24rem; margin-inline: auto }
.lone-form { max-width: 34rem; margin: 8vh auto 0 }
.signed-out { visibility: hidden }
.sign-in-again { width: 26rem; border: 0; background: none; box-shadow: none }
.sign-in-again[open] { display: grid; gap: 1rem }
.sign-in-again > .row { order: -1 }
.sign-in-again::backdrop { background: var(--background) }
fieldset[name=code] { display: contents }
