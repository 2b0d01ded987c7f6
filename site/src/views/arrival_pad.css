div { cursor: crosshair; touch-action: pan-y pinch-zoom; user-select: none }
