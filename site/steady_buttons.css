/* Keeps the cutting buttons in view and under her thumb, as src/phones.tests measures.
   The page has the class `cutting` while it shows an open lot.

   Nothing above the buttons changes its height as she cuts, and no warning is put there. */

/* A place, a hold-up and a verdict all get the same room, and scroll if they need more. */
.bench .stage { --stage-height: 19rem; height: var(--stage-height) }
.bench :is(.place, .held-up, .outcome) { max-height: 100%; overflow: hidden auto }

/* Or the browser would scroll to follow these as they shift. */
.bench :is(.stage, .finding) { overflow-anchor: none }

/* The warning of unsaved changes is at the foot of the window, clear of the column with the place.
   Scrolling only takes the buttons farther from it. */
.cutting .unsaved {
  position: fixed;
  inset: auto 0.5rem 0.5rem 50%;
  gap: 0.5rem;
  padding: 0.4rem 0.6rem;
  border-radius: var(--radius);
  background: color-mix(in srgb, var(--ship) 12%, var(--panel));
  font-size: 0.8125rem;
  line-height: 1.25;
}

/* The end of the page can be scrolled clear of that warning. */
.cutting #screen { padding-bottom: 6rem }

/* On a phone, it all has to fit the window, and leave its foot free for that warning or a notice.

   `--spare` is the window's height over 39rem, and may be negative. Each height that varies takes a
   share of it, between a least and a most. These are the sums in rem, at 320 pixels wide and with
   the longest name. A notice needs a foot of 6.5, and the warning 4, so redo them if you change a
   figure below.

     window          top bar and name   stage   gap   buttons   left for the foot
     35.5 (568px)     9.0               14      0.5   4.75       7.25
     39   (624px)     9.4               14      0.5   4.75      10.35
     41   (656px)     9.9               16      0.5   5.5        9.1
     46   (736px)    11.2               16      0.5   8         10.3
*/
@media (width < 54rem), (height < 35rem) {
  :root { --spare: calc(100svh - 39rem) }

  .bench .stage { --stage-height: clamp(14rem, 14rem + var(--spare), 16rem) }

  .bench .finding {
    --size: clamp(2.4rem, 2.6rem + 0.4 * var(--spare), min(4.6rem, 80%));
    gap: 0;
    height: clamp(4.75rem, 4.5rem + 0.5 * var(--spare), 8rem);
    padding: 0.3rem 0 0;
  }

  /* There's one column. */
  .cutting .work { grid-template-columns: minmax(0, 1fr) }
  .cutting .unsaved { inset: auto 0 0; border-radius: 0 }

  /* What's on the bench shrinks to fit. */
  .cutting .bench { gap: 0.5rem; padding: 0.6rem }
  .bench .place h2.long { font-size: min(1.5rem, 5.5vw, 4.5svh) }
  .bench .held-up { font-size: 0.875rem; line-height: 1.3 }
  .bench .outcome:not(:has(.alert)) { gap: 0.6rem; padding: 0.4rem; font-size: 0.875rem }
  .bench .outcome h2 { padding-block: 0; font-size: clamp(1.25rem, 3.4svh, 1.7rem) }
  .bench .outcome .row { flex-wrap: nowrap; gap: 0.4rem }
  .bench .outcome .row > * { flex: 0 1 auto; height: auto; min-height: 2.75rem; padding: 0 0.6rem; line-height: 1.1; white-space: normal }
  .bench .count { top: 0.1rem; right: 0.3rem; font-size: clamp(0.75rem, 2svh, 0.95rem) }
  .bench .last { align-items: start }
  .bench .keys { display: none }

  /* A narrow sheet of paper gets the rules above too, but not these. */
  @media screen {
    .cutting #top { padding-block: clamp(0.1rem, 0.2rem + 0.05 * var(--spare), 0.55rem) }

    /* Even the longest name takes only two lines. */
    .lot-heading h1 {
      display: -webkit-box;
      -webkit-box-orient: vertical;
      -webkit-line-clamp: 2;
      overflow: hidden;
      font-size: clamp(1.15rem, 1.2rem + 0.05 * var(--spare), 1.6rem);
      line-height: 1.2;
    }

    .lot-heading .note { font-size: clamp(0.75rem, 2svh, 0.875rem); line-height: 1.3 }

    /* The buttons end within a window's height of the top, and within 36rem. So they leave the
       window before the page's end comes into it, and a page that shrinks can't drag them. */
    .cutting #screen { gap: 0.5rem; min-height: calc(100lvh + min(100lvh, 36rem)); padding-top: 0.5rem }

    /* The foot has room for one notice, and not for a pile. */
    .cutting .toast:not(:last-child) { display: none }
  }
}

/* Held sideways, a phone has the buttons beside the stage, so only the stage has to fit below the
   name. That's 8 + 14 of the 23.4rem that the smallest has. There are two columns again. */
@media (width >= 34rem) and (height < 35rem) {
  .cutting .bench { display: grid; grid-template: auto auto 1fr / repeat(2, minmax(0, 1fr)); align-items: start; column-gap: 1rem }
  .bench .stage { grid-row: span 3 }
  .cutting .unsaved { inset: auto 0.5rem 0.5rem 50%; border-radius: var(--radius) }
}
