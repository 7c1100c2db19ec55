@import "stet/look";
@import "./styles/frame.css";
@import "./styles/table.css";
@import "./styles/seams.css";
@import "./styles/pieces.css";
@import "./styles/pairing.css";
@import "./styles/sizes.css";
@import "./styles/order.css";
@import "./styles/devices.css";

@palette { color: #9c2532; gray: warm }

:root {
  --font-heading: "Iowan Old Style", "Palatino Linotype", Palatino, Georgia, serif;
  --font-size: 15px;
  --radius: 8px;

  --bench: light-dark(#f6f1e7, #100e0d);
  --mat: #1f2e2b;
  --chalk: #fbf6e9;
  --ink: #2a2320;
  --thread: #ffd45e;
  --flag: #ff5a4d;
}

body { background: var(--bench) }

.fills { position: absolute; width: 0; height: 0 }
