@media screen {
  .shell > header, nav { background: var(--forest); color: #f4f1e4 }
  .brand { color: inherit }
  nav a { color: #c9dbcf }
  nav a :global(svg) { color: inherit }
  nav a:hover, nav a[aria-current] { background: #ffffff1f; color: #fff }
  nav a[aria-current] :global(svg) { color: #f0b94b }
  header a:focus-visible { outline-color: #f0b94b }
}

.brand { line-height: 1.15; white-space: normal; text-wrap: balance }
.me { display: flex; align-items: center; gap: .6rem; min-width: 0; color: inherit; font-weight: 500; text-decoration: none }
.language { justify-self: start; padding: .25rem .5rem; border: 1px solid #ffffff55; border-radius: 6px; color: inherit; font-size: .8rem; font-weight: 600; text-decoration: none }
.row > .language { margin-inline-start: auto }

.cover { display: grid; min-height: 100dvh; grid-template-rows: auto 1fr }
.cover aside { display: grid; gap: 1rem; align-content: center; padding: clamp(1.5rem, 6vw, 5rem); background: var(--forest); color: #f4f1e4 }
.cover aside :global(svg) { width: 3rem; height: 3rem; color: #f0b94b }
.cover strong { max-width: 8em; font: 700 clamp(1.75rem, 4.5vw, 3.5rem)/1.05 var(--font-heading); letter-spacing: -.02em }
.cover aside p { max-width: 28em; font-size: 1.1rem; opacity: .85 }
.cover main { width: min(100%, 28rem); margin: auto; padding: 1.5rem }

@media (min-width: 52rem) {
  .cover { grid-template: 1fr / 1fr 1fr }
}
