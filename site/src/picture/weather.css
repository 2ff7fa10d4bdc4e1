.gloom { transition: opacity 1.5s }
.gloom rect { fill: #2c3a4a; opacity: .38 }
.gloom path { fill: #46525f; opacity: .8 }

.rain { stroke: #e6f1f5; stroke-dasharray: 16 74; opacity: .55; animation: fall .35s linear infinite }

@keyframes fall { to { stroke-dashoffset: -90 } }
@media (prefers-reduced-motion: reduce) { .rain { animation: none } }
