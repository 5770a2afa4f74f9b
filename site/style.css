@import "stet/look";

@palette { color: #e8804d; gray: cool }

/* What's shared is here. Each view's own styles are in a .css file beside it. */
:root {
  --font-size: 14px;
  --panel-radius: 10px;
  --background: #090c14;
  --card: #111623;
  --popover: #1a2132;
  --border: #242c40;

  --lost: #ff5d73;
  --delivered: #6fdc9a;
  --in-flight: #f2f5ff;
  --stored: #8794b5;
  --unused: #39435c;
  --overflow: repeating-linear-gradient(135deg, #ff5d73a0 0 2px, #ff5d7330 2px 5px);
  --blackout: #c2603a1f;
  --below-horizon: repeating-linear-gradient(135deg, #090c14 0 5px, #1a2030 5px 6px);
}

.tone-camera { --tone: #f5b454; }
.tone-spectrometer { --tone: #b99bff; }
.tone-radar { --tone: #45d3c0; }
.tone-weather { --tone: #68b2ff; }
.tone-earth { --tone: #c9d5ee; }

body { font-variant-numeric: tabular-nums; }
