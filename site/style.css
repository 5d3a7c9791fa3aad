@import "stet/look";

@palette { color: #1740b8; gray: warm; buttons: ink }

/* The page is used outdoors, so it's dark ink on light paper even when the device is in dark mode. */
:root {
  color-scheme: only light;
  --ink: #17140f;
  --soft-ink: #484033;
  --paper: #f4eddc;
  --rule: #c9bd9f;
  --foreground: var(--ink);
  --muted-foreground: var(--soft-ink);
  --font-size: 1.0625rem;
  --font-heading: "Iowan Old Style", Palatino, Georgia, "Liberation Serif", serif;
  --font-sans: -apple-system, "Segoe UI", Roboto, "Liberation Sans", sans-serif;
  --radius: 0.875rem;
}

body { background: var(--paper) }
