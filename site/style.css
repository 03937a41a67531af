@import "stet/look";
@import "./src/window/layouts.css";

@palette { color: #b4530a; gray: warm }

/* The essay is ink on paper. The stage is a harbor at night, whatever the device prefers. */
:root {
  --font-serif: "Iowan Old Style", Charter, "Palatino Linotype", Georgia, "Liberation Serif", serif;
  --font-sans: "Avenir Next", "Segoe UI", Roboto, "Liberation Sans", system-ui, sans-serif;
  --font-heading: var(--font-serif);
  --paper: light-dark(#faf5ea, #1b1a1c);
  --night: #0c1626;
  --night-raised: #14223a;
  --night-line: #2a3c5a;
  --mist: #9db0cc;
  --moon: #f1f4fa;
  --lantern: #ffc561;
  --jump: #62dcea;
  --alarm: #ff8d85;
  --calm: #8be0a4;
  --farm: #d3a6ff;
}

body {
  background: var(--paper);
}

@media (prefers-reduced-motion: reduce) {
  *, ::before, ::after {
    animation: none !important;
    transition: none !important;
  }
}

/* The essay's prose, which several files write. */
article {
  font: clamp(1.06rem, 0.7rem + 0.5vw, 1.25rem) / 1.5 var(--font-serif);
}

article :is(h1, h2, p) { margin: 0; }
h1 { font-size: clamp(2.3rem, 4.2vw, 4.4rem); line-height: 1; }
h1 em { color: var(--primary-text); }
article h2 { font-size: 1.75em; line-height: 1.1; }
.lede { font-size: 1.2em; font-style: italic; line-height: 1.35; }

.kicker {
  color: var(--primary-text);
  font: 700 0.72rem var(--font-sans);
  letter-spacing: 0.1em;
  text-transform: uppercase;
}

.aside {
  padding: 0.85rem 1rem;
  border: 1px solid light-dark(#e6d5b3, #453a2a);
  border-radius: 0.7rem;
  background: light-dark(#fffdf7, #262220);
  font: 0.92rem / 1.45 var(--font-sans);
}

.aside > strong { display: block; margin-bottom: 0.15rem; }

/* An aside whose words change keeps its height, so that the essay doesn't shift. */
.aside:is([role="status"], .trail) { min-height: 6rem; }

.slider { grid-template-columns: 1fr; margin: 0; font-size: inherit; }
.slider span { display: flex; justify-content: space-between; }
.slider input { width: 100%; margin: 0; }

.footnote { color: var(--muted-foreground); font: 0.82rem / 1.45 var(--font-sans); }
