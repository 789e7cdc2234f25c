@import "stet/look";
@import "./layouts.css";

@palette { color: #e2b566; gray: warm }

:root {
  --font-heading: "Iowan Old Style", "Palatino Linotype", Palatino, Georgia, "Liberation Serif", serif;
  --radius: 8px;

  /* The canvases have the same colors, in src/art/colors.stet. */
  --bone: #f3e7c9;
  --rock: #74503a;
  --open: #27323c;
  --pencil: #8fdcff;
  --hint: #ffd23f;
  --mistake: #ff6b5e;
  --panel: #1b1d21;
}

body { background: #111316 }

.axis-top { --axis: #5fd4c4 }
.axis-front { --axis: #7fb2ff }
.axis-left { --axis: #d79bf0 }
