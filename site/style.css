@import "stet/look";

@palette { color: #b4530a; gray: warm }

/* The essay is ink on paper. The stage is a harbor at night, whatever the device prefers. */
:root {
  --font-serif: "Iowan Old Style", Charter, "Palatino Linotype", Georgia, "Liberation Serif", serif;
  --font-sans: "Avenir Next", "Segoe UI", Roboto, "Liberation Sans", system-ui, sans-serif;
  --font-heading: var(--font-serif);
  --paper: light-dark(#faf5ea, #1b1a1c);
  --night: #0c1626;
  --night-raised: #14223a;
  --night-line: #2a3c5a;
  --mist: #9db0cc;
  --moon: #f1f4fa;
  --lantern: #ffc561;
  --jump: #62dcea;
  --alarm: #ff8d85;
  --calm: #8be0a4;
}

body {
  background: var(--paper);
}

@media (prefers-reduced-motion: reduce) {
  *, ::before, ::after {
    animation: none !important;
    transition: none !important;
  }
}
