/* A finger can still scroll the page up and down from the picture. */
.scene { touch-action: pan-y pinch-zoom }
.arriving { cursor: grab }
.wading { cursor: crosshair }
