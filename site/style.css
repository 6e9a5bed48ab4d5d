@import "stet/look";

@palette { color: #f2b84b; gray: cool }

body { margin: 0; background: #07142b }

main { position: fixed; inset: 0; overflow: hidden }

#glacier { position: absolute; inset: 0; width: 100%; height: 100% }
#glacier { touch-action: none; cursor: crosshair }
.whereabouts { position: absolute; top: 1rem; left: 1.25rem; pointer-events: none }
