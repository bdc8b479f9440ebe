.welcome { display: grid; justify-items: center; gap: 1.3rem; padding-block: clamp(1rem, 5vw, 3rem); text-align: center }
.welcome h1 { font-size: clamp(2.1rem, 6vw, 3.6rem) }
.welcome p { max-width: 39rem; color: var(--muted-foreground); font-size: 1.15rem }
.welcome .row { justify-content: center }
.welcome .row > * { min-height: 3rem; padding-inline: 1.3rem }

.specimens { --size: clamp(5rem, 16vw, 8.5rem); display: flex; gap: clamp(0.8rem, 3vw, 2rem) }
.specimens figure { margin: 0 }
.specimens figure:first-child { rotate: -8deg; translate: 0 0.6rem }
.specimens figure:last-child { rotate: 8deg; translate: 0 0.6rem }
figcaption { color: var(--muted-foreground); font: italic 1.1rem var(--font-heading) }

.steps, .lots { display: grid; gap: 1rem; padding: 0 }
.steps { grid-template-columns: repeat(auto-fit, minmax(14rem, 1fr)) }
.steps li { gap: 0.4rem; margin: 0; counter-increment: step }
.steps h2::before { content: counter(step) ". "; color: var(--primary-text) }

.lots { grid-template-columns: repeat(auto-fill, minmax(min(24rem, 100%), 1fr)) }
.lot { position: relative; gap: 0.5rem }
.tray { --size: 1.5rem; display: flex; flex-wrap: wrap; gap: 3px; margin-top: 0.3rem }
.lot:hover { border-color: var(--tone) }
.lot a { color: inherit; text-decoration: none }

/* The link covers its whole card. */
.lot a::after { content: ""; position: absolute; inset: 0 }
