@import "stet/look";

@palette { color: #e7b94e }

:root {
  color-scheme: dark;
  --font-heading: Georgia, "Iowan Old Style", "Times New Roman", serif;
  --night: #0e0c15;
  --panel: #1d1a28;
  --well: #100e18;
  --edge: #353046;
  --dim: #a49cb8;
  --gold: #e7b94e;
  --good: #6fdc9b;
  --close: #ffc24d;
  --bad: #ff6161;
}

body { background: var(--night) }

/* Each actor keeps one color, on the stage, in the script and on the desk. */
.actor-narrator { --actor: #f5c842 }
.actor-queen { --actor: #f57fb5 }
.actor-knight { --actor: #5fb4f5 }
.actor-wizard { --actor: #ac8cff }
.actor-dragon { --actor: #ff8a4c }
.actor-tree { --actor: #72cf6a }
